// solarset DESIGN
import cli
import io
import system
import ./design

// Checks the roof and equipment figures in the JSON file DESIGN.
data Options { design: cli.File }

Options is cli.Cli { design as "DESIGN" }

// Prints the message on standard error, with any control characters escaped, and returns the code.
fn report(exit_code: u8, message: Str) -> u8 {
  io.report(exit_code, "solarset: {system.unquoted_line(message)}")
}

fn main() -> u8 {
  options = cli.read<Options>("solarset") catch e { return cli.report(e) }
  source = io.read_text(options.design.path()) catch e { return report(2, e.unquoted()) }
  given = design.parse(source) catch e { return report(2, "{options.design.text()}: {e.message}") }
  Console.print("The design has {given.faces.size.with_noun("face", "faces")}.")
  0
}
