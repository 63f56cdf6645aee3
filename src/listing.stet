// Lists the layout of everything that a release defines.
import ./registers
import ./release { Field, Release }
import ./spelling { spell_bytes, spell_field, spell_offset }

pub fn list_layouts(release: Release) -> Text {
  var listing = "", classifier = registers.Classifier.new(release)
  for record in release.records {
    if record.is_built_in { continue }
    body = record.body else continue
    listing.add(
      "{record.title()}: {spell_bytes(body.shape.size)}, aligned to {body.shape.alignment}\n"
    )
    listing.add("  passed as {classifier.spell(record)}\n")
    for field in body.fields {
      listing.add(
        "  {field.name}: {spell_field(release, field)}, at {spell_offset(field.offset)}\n"
      )
    }
  }

  for enumeration in release.enumerations {
    listing.add("{enumeration.title()}: {spell_bytes(enumeration.scalar.size)}\n")
    for choice in enumeration.choices { listing.add("  {choice.name} = {choice.value}\n") }
  }

  listing
}
