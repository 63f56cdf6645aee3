// Root causes, checked on the printed reports of generated libraries.
import random
import ./checking { print_report }
import ./model

// Each test tries this many libraries for every seed.
const rounds = 10

test "each root cause is in a type that was edited" (seed: u64) {
  var rng = random.new(seed)
  for _ in 0..rounds {
    older = model.random_library(edit rng)
    var newer = copy older, edited = List<Text>()
    for n in 0..=rng.below(6) { edited.push(newer.edit_randomly(edit rng, "x{n}")) }

    for found in print_report(older.source(), newer.source()).breaks {
      expect edited.any(title => found.cause.contains(". {title}: "))
      expect not found.cause.contains("padding") and not found.cause.contains("attribute")
    }
  }
}

test "all that one edit breaks is under one root cause" (seed: u64) {
  var rng = random.new(seed)
  for _ in 0..rounds {
    older = model.random_library(edit rng)
    var newer = copy older
    title = newer.edit_randomly(edit rng, "x")
    breaks = print_report(older.source(), newer.source()).breaks
    expect breaks.all(found => found.cause.starts_with("1. {title}: "))
  }
}
