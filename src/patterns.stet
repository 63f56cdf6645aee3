// Matches functions' names against the patterns of a policy.

// `*` stands for any run of characters, even none. Nothing else is special.
pub fn matches(pattern: Str, name: Str) -> Bool {
  (start, some(after_start)) = pattern.cut('*') else return pattern == name
  var rest = name.strip_prefix(start) else return false
  var wanted = after_start

  // A piece between two stars can take the first place that fits, which leaves the most for others.
  while wanted.cut('*') is (piece, some(later)) {
    if not piece.is_empty() { rest = rest.cut_text(piece).1 else return false }
    wanted = later
  }

  rest.ends_with(wanted)
}
