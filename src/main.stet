// coldsurvey --terms FILE
import cli
import io
import system
import ./terms

// Chooses dormant branches of a folder to send to cold storage.
data Options {
  terms: cli.File,  // the prices and recall odds, as JSON
}

Options is cli.Cli { terms as "-t --terms FILE" }

const cannot_start: u8 = 2

fn stop(exit_code: u8, message: Str) -> u8 {
  io.report(exit_code, "coldsurvey: {system.unquoted_line(message)}")
}

fn main() -> u8 {
  options = cli.read<Options>("coldsurvey") catch e { return cli.report(e) }
  source = io.read(options.terms.path()) catch e { return stop(cannot_start, "{e}") }
  _ = terms.parse(source) catch e { return stop(cannot_start, "{options.terms.text()}: {e}") }
  0
}
