// stripboard CIRCUIT --out FOLDER
import cli
import io
import system
import ./checklist
import ./circuit { Circuit, InvalidCircuit }
import ./layout { Layout }
import ./pictures/component_side
import ./pictures/copper_side
import ./search/planner

const steps_per_effort = 50

type Effort = Int where 0 <= it <= 1_000_000

// Lays out a circuit on stripboard, and saves pictures of both sides and a checklist. Exits with 0
// if the layout is complete, 1 if it's incomplete, 2 for bad input and 3 if it couldn't be saved.
data Options {
  circuit: cli.File,
  out: cli.File,        // the folder to save in
  effort: Effort = 10,  // how long to look for a smaller board
  seed: Int = 1,        // another number gives another layout
}

Options is cli.Cli { circuit as "CIRCUIT", out as "-o --out FOLDER" }

type Failure = bad_input(Text) | not_saved(Text)

fn read_circuit(path: Path) -> Circuit {
  text = io.read_text(path) catch e { fail Failure.bad_input("{e}") }
  circuit.parse(text) catch e {
    fail Failure.bad_input(if e.line is some(line) { "line {line}: {e.reason}" } else { e.reason })
  }
}

table Output     | file_name: Str {
  component_side | "component-side.svg"
  copper_side    | "copper-side.svg"
  checklist      | "checklist.txt"
}

fn Output.path(self, folder: Path) -> Path { "{folder}/{@file_name}" }

fn Output.contents(self, layout: Layout) -> Text {
  match self {
    :component_side => component_side.svg(layout)
    :copper_side => copper_side.svg(layout)
    :checklist => checklist.text(layout)
  }
}

// This comes before the search, so that nobody waits for a layout that has nowhere to go.
fn prepare_folder(folder: Path, input: Path) {
  io.make_folders(folder)
  for output in Output.all {
    if io.is_same_file(input, output.path(folder)) {
      fail Failure.bad_input("the output would overwrite the circuit")
    }
  }
}

// Cuts from one layout would ruin a board that has the parts of another. So runs take turns, and
// the old files all go before the first new one comes.
fn save(folder: Path, layout: Layout) {
  _lock = io.lock("{folder}/")
  for output in Output.all { io.remove(output.path(folder)) }
  for output in Output.all { io.save(output.path(folder), output.contents(layout)) }
}

fn run(options: Options) -> Layout {
  claim before save(_, layout) { circuit.has_no_lone_pin(layout.circuit) }

  (input, folder) = (options.circuit.path(), options.out.path())
  requested = read_circuit(input)
  prepare_folder(folder, input) catch io.Error(e) { fail Failure.not_saved("{e}") }
  layout = planner.plan(requested, options.seed, options.effort * steps_per_effort)
  save(folder, layout) catch e { fail Failure.not_saved("{e}") }
  layout
}

fn report_error(exit_code: u8, message: Str) -> u8 {
  io.report(exit_code, "stripboard: {system.unquoted_line(message)}")
}

fn main() -> u8 {
  options = cli.read<Options>("stripboard") catch e { return cli.report(e) }
  layout = run(options) catch failure {
    return match failure {
      :bad_input(message) => report_error(2, message)
      :not_saved(message) => report_error(3, message)
    }
  }

  Console.print(checklist.summary(layout).trim_end())
  if layout.is_complete() { 0 } else { 1 }
}
