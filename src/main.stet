// The command line. This is the only module that reads or prints anything.
import cli
import io
import system
import ./accepting
import ./compare
import ./lexer
import ./listing
import ./parser
import ./policy { Applied, Policy }
import ./preparing { Refusal }
import ./redirects
import ./release { Release }
import ./report { Report }
import ./walk { Releases }

// Finds the changes to a C library's declarations that break programs already compiled against it.
data Options { command: Command }

type Command =
  // explain what breaks, and exit with 1 if anything does
  | compare(old_file: cli.File, new_file: cli.File, Comparing)
  // print the policy entries that would accept what breaks
  | accept(old_file: cli.File, new_file: cli.File, Comparing)
  | layout(file: cli.File)  // print the layout of each type in a release

data Comparing {
  policy: cli.File?,  // what's private, a handle or redirected, and which breaks are meant
}

Options is cli.Cli { command as "COMMAND" }
Comparing is cli.Cli { policy as "--policy FILE" }

// How the breaks are printed.
type Output = report | entries

data Unusable { message: Text }

// Comments in old headers are often Latin-1. Anywhere else, the lexer refuses what isn't ASCII.
fn read_source(file: cli.File) -> Text {
  contents = io.read(file.path()) catch e { fail Unusable { message: "{e.unquoted()}" } }
  contents.utf8_lossy()
}

fn parse_release(file: cli.File, source: Str) -> Release {
  from source

  parser.parse(source) catch lexer.Invalid(e) { fail refusal(file, e) }
}

fn parse_policy(file: cli.File, source: Str) -> Policy {
  from source

  policy.parse(source) catch lexer.Invalid(e) { fail refusal(file, e) }
}

fn refusal(file: cli.File, invalid: lexer.Invalid) -> Unusable {
  Unusable { message: "{file.text()}:{invalid.line}: {invalid.message}" }
}

// An old release with no public function would pass against any new one.
fn check_has_functions(file: cli.File, older: Release) {
  claim fails == older.functions.is_empty()

  if not older.functions.is_empty() { return }
  explanation: Text = if not older.system_functions.is_empty() {
    "since those in system headers don't count. To count the library's own, copy its headers to"
      + " another folder, and name that with -I when you run `cc -E`"
  } else {
    "so there's nothing to compare"
  }

  fail Unusable { message: "{file.text()}: no public functions, {explanation}" }
}

fn compare_files(
  old_file: cli.File,
  new_file: cli.File,
  policy_file: cli.File?,
  output: Output,
) -> u8 {
  compare_sources(
    old_file,
    read_source(old_file),
    new_file,
    read_source(new_file),
    policy_file,
    output,
  )
}

fn compare_sources(
  old_file: cli.File,
  old_source: Str,
  new_file: cli.File,
  new_source: Str,
  policy_file: cli.File?,
  output: Output,
) -> u8 {
  // A release compared with itself has no findings, whatever the policy.
  claim if succeeds and old_source == new_source { result == 0 }

  // Without a policy, the exit code is 0 only if the old text was compared with the new one, and
  // nothing was found.
  claim if succeeds and result == 0 and policy_file is none {
    any compare.compare(compared, _) returned found {
      found.is_empty()
        and any parse_release(_, first) returned had {
          first == old_source and identical(had, compared.older)
        }
        and any parse_release(_, second) returned has {
          second == new_source and identical(has, compared.newer)
        }
    }
  }

  // With one, they were compared as it has them, and its entries accepted all that was found.
  claim if succeeds and result == 0 {
    any compare.compare(compared, followed) returned found {
      any accepting.accept(entries, releases, walked, offered) returned accepted {
        identical((releases, walked, offered), (compared, followed, found))
          and accepted.left.is_empty()
          and any parse_release(_, first) returned had {
            first == old_source
              and any Policy.apply(rules, given, _) returned applied {
                rules.entries == entries
                  and identical(given, had)
                  and identical(applied.release, compared.older)
              }
          }
          and any parse_release(_, second) returned has {
            second == new_source
              and any Policy.apply(rules, given, _) returned applied {
                rules.entries == entries
                  and identical(given, has)
                  and any redirects.follow(sent, unsent) returned as_called {
                    identical((unsent, as_called), (applied.release, compared.newer))
                      and any redirects.find(listed, public, declared) returned wanted {
                        listed == entries
                          and identical((public, declared), (compared.older, has))
                          and identical(sent, wanted)
                      }
                  }
              }
          }
      }
    }
  }

  // It's never 0 unless the old release has public functions, and each was followed into the new
  // one. One that's gone can only be let off by a break that was found, and so accepted.
  claim if succeeds and result == 0 {
    any compare.compare(compared, followed) returned found {
      not compared.older.functions.is_empty() and every name, function in compared.older.functions {
        if compared.newer.functions.has(name) {
          walk.has_function(followed.pairs, function.type_id)
        } else {
          not found.is_empty()
        }
      }
    }
  }

  // Errors in the releases come before any in the policy.
  old_release = parse_release(old_file, old_source)
  new_release = parse_release(new_file, new_source)
  policy_source: Text = if policy_file is some(file) { read_source(file) } else { "" }
  rules = if policy_file is some(file) {
    parse_policy(file, policy_source)
  } else {
    Policy { entries: [] }
  }

  prepared = preparing.prepare(rules, old_release, new_release) catch Refusal(refused) {
    match refused {
      :in_older(invalid) => fail refusal(old_file, invalid)
      :in_newer(invalid) => fail refusal(new_file, invalid)
    }
  }

  check_has_functions(old_file, prepared.older)
  releases = prepared.releases()
  walked = walk.walk(releases)
  accepted = accepting.accept(rules.entries, releases, walked, compare.compare(releases, walked))
  written = Report { releases, walked, old_file: old_file.text(), new_file: new_file.text() }
  io.with_stdout(add => match output {
    :report => {
      written.write(accepted.left, add)
      if policy_file is not none { add(report.policy_summary(rules, prepared, accepted)) }
    }
    :entries => written.write_entries(accepted.left, add)
  })

  if accepted.left.is_empty() { 0 } else { 1 }
}

fn list_file(file: cli.File) -> u8 {
  source = read_source(file)
  output = listing.list_layouts(parse_release(file, source))
  io.with_stdout(add => add(output))
  0
}

fn run(command: Command) -> u8 {
  match command {
    :compare(old_file, new_file, options) =>
      compare_files(old_file, new_file, options.policy, :report)
    :accept(old_file, new_file, options) => {
      _ = compare_files(old_file, new_file, options.policy, :entries)
      0
    }
    :layout(file) => list_file(file)
  }
}

fn main() -> u8 {
  options = cli.read<Options>("abicheck") catch e { return cli.report(e) }
  run(options.command) catch failure {
    match failure {
      Unusable(e) => io.report(2, "abicheck: {system.unquoted_line(e.message)}")
      io.Error(e) => io.report(2, "abicheck: the output is incomplete: {e}")
    }
  }
}
