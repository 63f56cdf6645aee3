// Says how an old program reaches a type.
import ./release { Parameter }
import ./spelling { spell }
import ./unreachable { ruled_out }
import ./walk { Pair, PairId, Releases, Slot, Subject, Walk }

// Names a pair by its old type, and by its new one too if that has another name.
pub fn title(releases: Releases, pair: Pair) -> Text {
  if pair.origin is :function(name) { return "function {name}" }
  Releases { older, newer } = releases
  (had, has) = match pair.subject {
    :signature(id, _) => return "callback {spell(older, id)}"
    :record(a, b) => (older.records[a].title(), newer.records[b].title())
    :enumeration(a, b) => (older.enumerations[a].title(), newer.enumerations[b].title())
  }

  if had == has { had } else { "{had} (now {has})" }
}

// Spells the chain from a public function to a pair, in the old release's names and types. Each
// link is a parameter, a result or a field of the type in the link before it.
pub fn spell_chain(releases: Releases, walked: Walk, last: PairId) -> Text {
  proved require walk.has_real_chains(releases.older, walked.pairs)

  var links = List<Text>(), id = last
  loop {
    match walked.pairs[id].origin {
      :function(name) => {
        links.push("{name}()")
        links.reverse()
        return links.join(" > ")
      }
      :slot(owner, slot) => {
        links.push(spell_link(releases, walked.pairs[owner].subject, slot))
        id = owner
      }
    }
  }
}

fn spell_link(releases: Releases, owner: Subject, slot: Slot) -> Text {
  proved require walk.slot_type(releases.older, owner, slot) is not none

  older = releases.older
  match (owner, slot) {
    (:signature(id, _), :result) => "result: {spell(older, older.signature(id).result)}"
    (:signature(id, _), :parameter(at)) => {
      parameter = older.signature(id).parameters[at]
      "{parameter_label(parameter, at)}: {spell(older, parameter.type_id)}"
    }
    (:record(id, _), :field(at)) if older.records[id].body is some(body) => {
      "field {body.fields[at].name}: {spell(older, body.fields[at].type_id)}"
    }
    else => ruled_out("a slot belongs to its owner")
  }
}

pub fn parameter_label(parameter: Parameter, at: Size) -> Text {
  if parameter.name is some(name) { "parameter {name}" } else { "parameter {at + 1}" }
}
