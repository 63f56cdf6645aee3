// Helpers for tests that compare two releases.
import ./compare
import ./parser
import ./report { Report }
import ./walk { Releases }

// Returns a line for each root cause, in the form "cause | break | break".
pub fn check(old_source: Str, new_source: Str) -> List<Text> {
  older = parser.parse(old_source)
  newer = parser.parse(new_source)
  releases = Releases { older, newer }
  compare.compare(releases, walk.walk(releases)).map(cause => {
    breaks = cause.breaks.map(found => "{found.aspect}: {found.older} -> {found.newer}")
    "{cause.summary} | {breaks.join(" | ")}"
  })
}

pub fn is_compatible(old_source: Str, new_source: Str) -> Bool {
  check(old_source, new_source).is_empty()
}

// One break, with the lines that it's under.
pub data Printed { cause: Text, subject: Text, chain: Text, change: Text }

pub data Output { breaks: List<Printed>, closing: List<Text> }

pub fn print_report(old_source: Str, new_source: Str) -> Output {
  older = parser.parse(old_source)
  newer = parser.parse(new_source)
  releases = Releases { older, newer }
  walked = walk.walk(releases)
  var bytes = List<u8>()
  Report { releases, walked, old_file: "old.h", new_file: "new.h" }.write(
    compare.compare(releases, walked),
    piece => bytes.extend(piece),
  )

  read_report(bytes.utf8_lossy())
}

pub fn read_report(text: Str) -> Output {
  var output = Output { breaks: [], closing: [] }
  var current = Printed { cause: "", subject: "", chain: "", change: "" }
  for line in text.lines() {
    if line.strip_prefix("     via ") is some(chain) {
      current.chain = chain
    } else if line.strip_prefix("     ") is some(change) {
      output.breaks.push(Printed { ..current, change })
    } else if line.strip_prefix("   ") is some(subject) {
      current.subject = subject
    } else if line.ends_with(")") {
      current.cause = line
    } else if not line.is_empty() {
      output.closing.push(line)
    }
  }

  output
}

pub fn Printed.title(self) -> Str { @subject.cut_text(", which ").0 }
