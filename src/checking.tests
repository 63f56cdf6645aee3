// Helpers for tests that compare two releases.
import ./assessing
import ./findings { Cause }
import ./parser
import ./report { Report }
import ./walk { Releases }

// Compares two releases with no policy, and passes on their root causes and the report on them.
fn with_findings<T: Owned>(old_source: Str, new_source: Str, use: fn(Report, [Cause]) -> T) -> T {
  (older, newer) = (parser.parse(old_source), parser.parse(new_source))
  releases = Releases { older, newer }
  outcome = assessing.assess([], releases)
  written = Report { releases, walked: outcome.walked, old_file: "old.h", new_file: "new.h" }
  use(written, outcome.accepted.left)
}

// Returns a line for each root cause, in the form "cause | break | break".
pub fn check(old_source: Str, new_source: Str) -> List<Text> {
  with_findings(old_source, new_source, (_, causes) => causes.map(in_one_line))
}

fn in_one_line(cause: Cause) -> Text {
  "{cause.summary} | {cause.breaks.map(found => found.change()).join(" | ")}"
}

pub fn is_compatible(old_source: Str, new_source: Str) -> Bool {
  check(old_source, new_source).is_empty()
}

// Compares two lists of members, in a struct that callers allocate.
pub fn check_struct(older: Str, newer: Str) -> List<Text> {
  check("struct s \{ {older} }; void f(struct s *);", "struct s \{ {newer} }; void f(struct s *);")
}

// One break, with the lines that it's under.
pub data Printed { cause: Text, subject: Text, chain: Text, change: Text }

pub data Output { breaks: List<Printed>, closing: List<Text> }

pub fn print_report(old_source: Str, new_source: Str) -> Output {
  with_findings(old_source, new_source, (written, causes) => {
    var bytes = List<u8>()
    written.write(causes, piece => bytes.extend(piece))
    read_report(bytes.utf8_lossy())
  })
}

pub fn read_report(text: Str) -> Output {
  var output = Output { breaks: [], closing: [] }
  var current = Printed { cause: "", subject: "", chain: "", change: "" }
  for line in text.lines() {
    if line.strip_prefix("     via ") is some(chain) {
      current.chain = chain
    } else if line.strip_prefix("     ") is some(change) {
      output.breaks.push(Printed { ..current, change })
    } else if line.strip_prefix("   ") is some(subject) {
      current.subject = subject
    } else if line.ends_with(")") {
      current.cause = line
    } else if not line.is_empty() {
      output.closing.push(line)
    }
  }

  output
}

pub fn Printed.title(self) -> Str { @subject.cut_text(", which ").0 }
