// Helpers for tests that compare two releases.
import ./compare
import ./parser
import ./walk { Releases }

// Returns a line for each root cause, in the form "cause | break | break".
pub fn check(old_source: Str, new_source: Str) -> List<Text> {
  older = parser.parse(old_source)
  newer = parser.parse(new_source)
  releases = Releases { older, newer }
  compare.compare(releases, walk.walk(releases)).map(cause => {
    breaks = cause.breaks.map(found => "{found.aspect}: {found.older} -> {found.newer}")
    "{cause.summary} | {breaks.join(" | ")}"
  })
}

pub fn is_compatible(old_source: Str, new_source: Str) -> Bool {
  check(old_source, new_source).is_empty()
}
