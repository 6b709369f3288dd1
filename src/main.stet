// solarset DESIGN
import cli
import io
import printf
import system
import ./design
import ./plan { Plan }
import ./summary

// Plans rooftop solar from the roof and equipment figures in the JSON file DESIGN.
data Options { design: cli.File }

Options is cli.Cli { design as "DESIGN" }

// Prints the message on standard error, with any control characters escaped, and returns the code.
fn report(exit_code: u8, message: Str) -> u8 {
  io.report(exit_code, "solarset: {system.unquoted_line(message)}")
}

fn main() -> u8 {
  options = cli.read<Options>("solarset") catch e { return cli.report(e) }
  source = io.read_text(options.design.path()) catch e { return report(2, e.unquoted()) }
  given = design.parse(source) catch e { return report(2, "{options.design.text()}: {e.message}") }
  planned = Plan(given) catch e { return report(1, "no system is possible: {e.reason()}") }
  for line in summary.lines(planned) { Console.print(printf.replace_control_chars(line)) }
  0
}
