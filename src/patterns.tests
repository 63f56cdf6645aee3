test matches {
  "lib_open", "lib_open"  => true
  "lib_open", "lib_open2" => false
  "open", "lib_open"      => false
  "lib_*", "lib_"         => true
  "lib_*", "_lib_open"    => false
  "*_free*", "_lib_free"  => true
  "ab*ba", "aba"          => false
  "lib_?pen", "lib_open"  => false
  "[a-z]*", "lib_open"    => false
  "*é*", "café"           => true
}

// Tries every run of characters for each star.
fn matches_slowly(pattern: Str, name: Str) -> Bool {
  if pattern.is_empty() { return name.is_empty() }
  if pattern[0] == '*' {
    return any at in 0..=name.size { matches_slowly(pattern[1..], name[at..]) }
  }

  name.get(0) == pattern[0] and matches_slowly(pattern[1..], name[1..])
}

fn all_words(letters: Str, longest: Int) -> List<Text> {
  if longest == 0 { return [""] }
  var words: List<Text> = [""]
  for word in all_words(letters, longest - 1) {
    for letter in letters.chars { words.push("{letter}{word}") }
  }

  words
}

test "every short pattern matches just the names that a plain search finds" {
  names = all_words("ab", 6)
  for pattern in all_words("ab*", 6) {
    for name in names {
      expect matches(pattern, name) == matches_slowly(pattern, name)
    }
  }
}

test "many stars don't make a mismatch slow" {
  expect not matches("{"*a".repeat(100)}*b", "a".repeat(1000))
}
