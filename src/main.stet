// claimcheck [--show CLAIM] [FILE]
import cli
import io
import system
import ./chains { ClaimSet }
import ./checker
import ./inventory
import ./parser

const exit_clean: u8 = 0
const exit_findings: u8 = 1
const exit_bad_input: u8 = 2
const exit_output_lost: u8 = 3

// Checks patent claims along every chain of parent claims.
data Options {
  file: cli.FileOrDash?,  // the claims, or else standard input
  show: Int?,             // list what each chain of this claim gathers, and check nothing
}

Options is cli.Cli { file as "FILE", show as "--show CLAIM" }

fn main() -> u8 {
  // Text that the parser refuses is never passed as clean, and nor is a report that was cut short.
  claim if parser.parse failed _ { result == exit_bad_input }
  claim if print_findings failed _ { result == exit_output_lost }
  claim every print_findings(_, _) returned code { result == code }

  // Apart from --help and --show, it only passes claims that were parsed and then checked.
  claim if result == exit_clean {
    cli.report called or print_chains returned _ or print_findings returned _
  }

  claim before print_findings(checked, _) {
    last parser.parse returned parsed and parsed == checked
  }

  options = cli.read<Options>("claimcheck") catch e { return cli.report(e) }
  path = options.file?.path()
  label = if options.file is some(file) and path is not none { file.text() } else { "<stdin>" }
  bytes = io.reader_or_stdin(path).read_all() catch e { return report_error(exit_bad_input, "{e}") }
  text = bytes.utf8() else return report_error(exit_bad_input, "{label} isn't UTF-8 text")
  set = parser.parse(text) catch unreadable {
    for error in unreadable.errors {
      io.print_error("{label}:{error.place.line}:{error.place.column}: {error.message}")
    }

    return report_error(exit_bad_input, "the claims can't be read, so nothing was checked")
  }

  (if options.show is some(number) {
    print_chains(set, number)
  } else {
    print_findings(set, label)
  }) catch e {
    report_error(exit_output_lost, "the output is incomplete: {e}")
  }
}

fn print_findings(set: ClaimSet, label: Str) -> u8 {
  claim if succeeds {
    result == if checker.check(set).is_empty() { exit_clean } else { exit_findings }
  }

  found = checker.check(set)
  io.with_stdout(print => {
    for finding in found { print("{label}:{finding.line(set)}\n") }
    print(
      "{set.claims.size.with_noun("claim", "claims")}, {found.size.with_noun("finding", "findings")}\n"
    )
  })

  if found.is_empty() { exit_clean } else { exit_findings }
}

fn print_chains(set: ClaimSet, number: Int) -> u8 {
  last = set.claims.find_where(candidate => candidate.number == number)
    else return report_error(exit_bad_input, "there is no claim {number}")
  io.with_stdout(print => set.each_chain(last, chain => print(inventory.describe(set, chain))))
  exit_clean
}

fn report_error(exit_code: u8, message: Str) -> u8 {
  io.report(exit_code, "claimcheck: {system.unquoted_line(message)}")
}
