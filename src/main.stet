// The command line: reads the schema, runs a command, and turns each failure into an exit code.
import cli
import io
import scan
import sockets
import system
import unix
import ./draft
import ./layout { Layout }
import ./listing
import ./originals { Originals, is_draft }
import ./parser
import ./plan { Plan }
import ./refusal { Refusal }
import ./schema { Schema, Width }
import ./snapshot

// Converts a snapshot of linked records between a 32-bit layout and a 64-bit one.
type Command =
  | layout(schema: cli.File)  // show where each field lies in both layouts
  | widen(schema: cli.File, input: cli.File, output: cli.File)  // convert from 32 bits to 64
  | narrow(schema: cli.File, input: cli.File, output: cli.File)  // convert from 64 bits to 32

Command is cli.Cli

type OutputIsInput {}
type IsDraft { role: Text }

const stop_signals: List<unix.SignalKind> = [:int, :term, :hup, :quit, :xcpu]

// How long a run has to remove its draft after one of them. It may be waiting for a slow disk.
const grace_period = 60s

fn read_schema(file: io.File) -> Schema {
  parser.parse(file.read_all().into_text() else fail file.error(:not_utf8))
}

fn print_layouts(schema_path: Path) {
  schema = read_schema(io.open(schema_path))
  io.write_stdout(listing.text(schema, Layout(schema, :narrow), Layout(schema, :wide)))
}

// The file was opened by a path that's neither a draft, which a conversion might remove, nor the
// output.
spec fn is_found_safe(file: io.File, path: Path, output: Path) -> Bool {
  io.open(path) returned file
    and is_draft(path) returned false
    and io.is_same_file(path, output) returned false
}

fn convert(from: Width, schema_path: Path, input_path: Path, output: Path) {
  // A conversion only starts once both of its originals have been found safe from it.
  claim before snapshot.convert(_, given, target) {
    is_found_safe(given.input, input_path, target)
      and is_found_safe(given.schema, schema_path, target)
  }

  if is_draft(schema_path) { fail IsDraft { role: "schema" } }
  if is_draft(input_path) { fail IsDraft { role: "input" } }

  schema = io.open(schema_path)
  plan = Plan(read_schema(schema), from)
  if io.is_same_file(input_path, output) or io.is_same_file(schema_path, output) {
    fail OutputIsInput {}
  }

  input = io.open(input_path)
  converted = snapshot.convert(plan, Originals { input, schema }, output)
  size = converted.size()
  records = converted.records.with_noun("record", "records")
  io.write_stdout("converted {records}, from {size.source} bytes to {size.target}\n")
}

fn run(command: Command) {
  match command {
    :layout(schema) => print_layouts(schema.path())
    :widen(schema, input, output) => convert(:narrow, schema.path(), input.path(), output.path())
    :narrow(schema, input, output) => convert(:wide, schema.path(), input.path(), output.path())
  }
}

fn report(exit_code: u8, message: Str) -> u8 {
  io.report(exit_code, "widener: {system.unquoted_line(message)}")
}

fn run_and_report(command: Command) -> u8 {
  run(command) catch failure {
    return match failure {
      Refusal(e) => report(1, "{e}")
      scan.ParseError(e) => report(2, "the schema, line {e.line}, column {e.column}: {e.message}")
      layout.Impossible(e) => report(2, "the schema: {e}")
      io.Error { reason: :not_utf8, .. } => report(2, "the schema isn't UTF-8 text")
      OutputIsInput(_) => report(2, "the output can't be the same file as the input or the schema")
      draft.WouldReplaceOriginal(_) =>
        report(3, "the output has become the same file as the input or the schema")
      IsDraft(e) => report(2, "the {e.role} has a draft's name, .*.saving~, and may be partial")
      io.Error { reason: :canceled, .. } => 3  // The program ends by the signal instead.
      io.Error(e) => report(3, "{e}")
    }
  }

  0
}

fn main() -> u8 {
  command = cli.read<Command>("widener") catch e { return cli.report(e) }
  (exit_code, received) =
    sockets.until_signal(stop_signals, grace_period, () => run_and_report(command))
  if received is some(signal) { Signals.exit_with_signal(signal) }
  exit_code
}
