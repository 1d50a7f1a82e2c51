// The command line: reads the schema, runs a command, and turns each failure into an exit code.
import cli
import io
import scan
import system
import ./layout { Layout }
import ./listing
import ./parser

// Converts a snapshot of linked records between a 32-bit layout and a 64-bit one.
type Command =
  | layout(schema: cli.File)  // show where each field lies in both layouts

Command is cli.Cli

fn run(command: Command) {
  :layout(schema_file) = command
  schema = parser.parse(io.read_text(schema_file.path()))
  io.write_stdout(listing.text(schema, Layout(schema, :narrow), Layout(schema, :wide)))
}

fn report(exit_code: u8, message: Str) -> u8 {
  io.report(exit_code, "widener: {system.unquoted_line(message)}")
}

fn main() -> u8 {
  command = cli.read<Command>("widener") catch e { return cli.report(e) }
  run(command) catch failure {
    return match failure {
      scan.ParseError(e) => report(2, "the schema, line {e.line}, column {e.column}: {e.message}")
      layout.Impossible(e) => report(2, "the schema: {e}")
      io.Error(e) => report(3, "{e}")
    }
  }

  0
}
