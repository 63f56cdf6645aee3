// The command line. This is the only module that reads or prints anything.
import cli
import io
import system
import ./assessing { Outcome }
import ./compare
import ./lexer
import ./listing
import ./parser
import ./policy { Entry, Policy }
import ./preparing { Refusal }
import ./release { Release }
import ./report { Report }
import ./walk { Releases }

// Finds the changes to a C library's declarations that break programs already compiled against it.
data Options { command: Command }

type Command =
  // explain what breaks, and exit with 1 if anything does
  | compare(old_file: cli.File, new_file: cli.File, Comparing)
  // print the policy entries that would accept what breaks
  | accept(old_file: cli.File, new_file: cli.File, Comparing)
  | layout(file: cli.File)  // print the layout of each type in a release

data Comparing {
  policy: cli.File?,  // what's private, a handle or redirected, and which breaks are meant
}

Options is cli.Cli { command as "COMMAND" }
Comparing is cli.Cli { policy as "--policy FILE" }

// `compare` prints a report, and `accept` prints entries for a policy.
type Output = report | entries

data Unusable { message: Text }

data Source { file: cli.File, text: Text }

// Comments in old headers are often Latin-1. Anywhere else, the lexer refuses what isn't ASCII.
fn read_source(file: cli.File) -> Source {
  contents = io.read(file.path()) catch e { fail Unusable { message: "{e.unquoted()}" } }
  Source { file, text: contents.utf8_lossy() }
}

fn Source.refusal(self, invalid: lexer.Invalid) -> Unusable {
  Unusable { message: "{@file.text()}:{invalid.line}: {invalid.message}" }
}

fn parse_release(source: Source) -> Release {
  parser.parse(source.text) catch lexer.Invalid(e) { fail source.refusal(e) }
}

fn parse_policy(source: Source) -> Policy {
  policy.parse(source.text) catch lexer.Invalid(e) { fail source.refusal(e) }
}

// An old release with no public function would pass against any new one.
fn check_has_functions(file: cli.File, older: Release) {
  claim fails == older.functions.is_empty()

  if not older.functions.is_empty() { return }
  explanation: Text = if not older.system_functions.is_empty() {
    "since those in system headers don't count. To count the library's own, copy its headers to"
      + " another folder, and name that with -I when you run `cc -E`"
  } else {
    "so there's nothing to compare"
  }

  fail Unusable { message: "{file.text()}: no public functions, {explanation}" }
}

spec fn was_parsed(source: Source, release: Release) -> Bool {
  any parse_release(own) returned parsed { own.text == source.text and identical(parsed, release) }
}

// The releases are what a policy with these entries made of the two sources.
spec fn were_prepared(releases: Releases, entries: [Entry], older: Source, newer: Source) -> Bool {
  any preparing.prepare(rules, had, has) returned prepared {
    rules.entries == entries
      and was_parsed(older, had)
      and was_parsed(newer, has)
      and identical((prepared.older, prepared.newer), (releases.older, releases.newer))
  }
}

// Returns the exit code.
fn compare_sources(older: Source, newer: Source, policy_file: cli.File?, output: Output) -> u8 {
  // A release compared with itself has no findings, whatever the policy.
  claim if succeeds and older.text == newer.text {
    result == 0 and every assessing.assess(_, _) returned outcome { outcome.is_clean() }
  }

  // The two texts were compared as the policy has them, with at least one public function, and
  // `compare` exits with 0 just if the policy's entries left no break.
  claim if succeeds {
    any assessing.assess(entries, releases) returned outcome {
      were_prepared(releases, entries, older, newer)
        and not releases.older.functions.is_empty()
        and (result == 0) == (output is :entries or outcome.is_clean())
    }
  }

  // Without a policy, they were compared as they are, and it exits with 0 just if nothing was
  // found.
  claim if succeeds and policy_file is none {
    any compare.compare(compared, _) returned found {
      was_parsed(older, compared.older)
        and was_parsed(newer, compared.newer)
        and (result == 0) == (output is :entries or found.is_empty())
    }
  }

  // Errors in the releases come before any in the policy.
  (had, has) = (parse_release(older), parse_release(newer))
  policy_source: Source? = if policy_file is some(file) { read_source(file) } else { none }
  rules = if policy_source is some(source) { parse_policy(source) } else { Policy { entries: [] } }
  prepared = preparing.prepare(rules, had, has) catch Refusal(refusal) {
    match refusal {
      :in_older(invalid) => fail older.refusal(invalid)
      :in_newer(invalid) => fail newer.refusal(invalid)
    }
  }

  check_has_functions(older.file, prepared.older)
  outcome = assessing.assess(rules.entries, prepared.releases())
  written = Report {
    releases: prepared.releases(),
    walked: outcome.walked,
    old_file: older.file.text(),
    new_file: newer.file.text(),
  }

  if output is :entries { return print_entries(written, outcome) }
  summary: Text = if policy_file is none {
    ""
  } else {
    report.policy_summary(rules, prepared, outcome.accepted)
  }

  print_report(written, outcome, summary)
}

fn print_report(written: Report, outcome: Outcome, summary: Str) -> u8 {
  proved require walk.has_real_chains(written.releases.older, written.walked.pairs)
  claim if succeeds { (result == 0) == outcome.is_clean() }

  io.with_stdout(add => {
    written.write(outcome.accepted.left, add)
    add(summary)
  })

  if outcome.is_clean() { 0 } else { 1 }
}

fn print_entries(written: Report, outcome: Outcome) -> u8 {
  io.with_stdout(add => written.write_entries(outcome.accepted.left, add))
  0
}

fn list_file(file: cli.File) -> u8 {
  source = read_source(file)
  output = listing.list_layouts(parse_release(source))
  io.with_stdout(add => add(output))
  0
}

fn run(command: Command) -> u8 {
  match command {
    :compare(older, newer, options) =>
      compare_sources(read_source(older), read_source(newer), options.policy, :report)
    :accept(older, newer, options) =>
      compare_sources(read_source(older), read_source(newer), options.policy, :entries)
    :layout(file) => list_file(file)
  }
}

fn main() -> u8 {
  options = cli.read<Options>("abicheck") catch e { return cli.report(e) }
  run(options.command) catch failure {
    match failure {
      Unusable(e) => io.report(2, "abicheck: {system.unquoted_line(e.message)}")
      io.Error(e) => io.report(2, "abicheck: the output is incomplete: {e}")
    }
  }
}
