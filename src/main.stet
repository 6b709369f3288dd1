// solarset DESIGN FOLDER
import cli
import error
import io
import printf
import system
import ./design
import ./drawing_set
import ./plan { Plan }
import ./rendering
import ./roof { keep_out }
import ./summary

// Nothing is written but a drawing set, which save only takes once it has been checked.
claim never uses files except [io.read_text, drawing_set.save]

// No set is drawn with an obstacle or a path that's wholly off its face.
claim before rendering.documents(planned) {
  every face in planned.design.faces {
    every zone in face.zones() { face.shares_area(keep_out(zone)) }
  }
}

// Plans rooftop solar from the roof and equipment figures in the JSON file DESIGN, and
// writes the drawing set to FOLDER, in place of any earlier set there.
data Options { design: cli.File, folder: cli.File }

Options is cli.Cli { design as "DESIGN", folder as "FOLDER" }

// Prints the message on standard error, with any control characters escaped, and returns the code.
fn report(exit_code: u8, message: Str) -> u8 {
  io.report(exit_code, "solarset: {system.unquoted_line(message)}")
}

fn main() -> u8 {
  options = cli.read<Options>("solarset") catch e { return cli.report(e) }
  source = io.read_text(options.design.path()) catch e { return report(2, e.unquoted()) }
  given = design.parse(source) catch e { return report(2, "{options.design.text()}: {e.message}") }
  planned = Plan(given) catch e {
    return match e {
      plan.NoPlan(why) => report(1, "no system is possible: {why.reason()}")
      plan.ShortRails(short) => report(2, "{options.design.text()}: {short.message(given)}")
    }
  }

  folder = options.folder.text()
  documents = rendering.documents(planned)
  drawing_set.save(options.folder.path(), documents) catch e {
    return report(3, match e {
      drawing_set.FolderInUse(found) =>
        "{folder} wasn't replaced, as {found.name} in it isn't part of a drawing set"
      io.Error(failure) => failure.unquoted()
      error.Error(failure) => "couldn't write {folder}: {failure}"
    })
  }

  for line in summary.lines(planned) { Console.print(printf.replace_control_chars(line)) }
  Console.print("\nWrote {documents.map(document => document.name).join(", ")}.")
  0
}
