// The command line. This is the only module that reads or prints anything.
import cli
import io
import system
import ./lexer
import ./listing
import ./parser
import ./release { Release }

// Finds the changes to a C library's declarations that break programs already compiled against it.
data Options { command: Command }

type Command =
  | layout(file: cli.File)  // print the layout of each type in a release

Options is cli.Cli { command as "COMMAND" }

data Unusable { message: Text }

// Comments in old headers are often Latin-1. Anywhere else, the lexer refuses what isn't ASCII.
fn read_source(file: cli.File) -> Text {
  contents = io.read(file.path()) catch e { fail Unusable { message: "{e.unquoted()}" } }
  contents.utf8_lossy()
}

fn parse_release(file: cli.File, source: Str) -> Release {
  from source

  parser.parse(source) catch lexer.Invalid(e) {
    fail Unusable { message: "{file.text()}:{e.line}: {e.message}" }
  }
}

fn run(command: Command) -> u8 {
  match command {
    :layout(file) => {
      source = read_source(file)
      output = listing.list_layouts(parse_release(file, source))
      io.with_stdout(add => add(output))
      0
    }
  }
}

fn main() -> u8 {
  options = cli.read<Options>("abicheck") catch e { return cli.report(e) }
  run(options.command) catch failure {
    match failure {
      Unusable(e) => io.report(2, "abicheck: {system.unquoted_line(e.message)}")
      io.Error(e) => io.report(2, "abicheck: the output is incomplete: {e}")
    }
  }
}
