// Each word is an item, whose place is its position.
fn items(names: Str) -> List<Item> {
  words = names.words().list()
  List.filled_by(words.size, at => Item { name: words[at], place: (at, 0) })
}

fn edits(old_names: Str, new_names: Str) -> Text {
  older = old_names.words().list()
  newer = new_names.words().list()
  match_up(items(old_names), items(new_names))
    .map(step => match step {
      :removed(at) => "-{older[at]}"
      :added(at) => "+{newer[at]}"
      :kept(kept) =>
        "{older[kept.older]}{if kept.is_in_order { "=" } else { "~" }}{newer[kept.newer]}"
    })
    .join(" ")
}

test edits {
  "a b", "a b"     => "a=a b=b"
  "a b", "x a b"   => "+x a=a b=b"
  "a b c d", "b d" => "-a b=b -c d=d"
  "a b c", "a x c" => "a=a b=x c=c"
  "a b c", "b x"   => "-a b=b -c +x"
  "a b c", "c a b" => "c~c a~a b=b"
}

type Name = a | b | c | d | e

test "every item is in exactly one step" (old_names: Set<Name>, new_names: Set<Name>) {
  older = old_names.keys().map(name => name.name).join(" ")
  newer = new_names.keys().map(name => name.name).join(" ")
  var old_seen = List<Int>(), new_seen = List<Int>()
  for step in match_up(items(older), items(newer)) {
    match step {
      :removed(at) => old_seen.push(at)
      :added(at) => new_seen.push(at)
      :kept(kept) => {
        old_seen.push(kept.older)
        new_seen.push(kept.newer)
      }
    }
  }

  expect old_seen.sorted() == List.filled_by(old_names.size, at => Int(at))
  expect new_seen == List.filled_by(new_names.size, at => Int(at))
}
