// contactmap FIRST SECOND
//
// Loads two shapes of a protein, and shows their contact map until the user quits.
import cli
import io
import printf
import screen_io { ScreenIo }
import terminal
import extra/term_ui as ui
import ./app { App, Skipped }
import ./comparison { Comparison, Cutoff, RunLength, Thresholds, Tolerance, defaults }
import ./matching
import ./numbered_folder
import ./ranges { Ranges }
import ./structure { ChainChoice, Shape }
import ./view

// Shows which contacts change between two shapes of a protein, each in a PDB or mmCIF file.
data Options {
  first: cli.File,
  second: cli.File,
  chain: Text?,  // the chain to read (default: the first)
  second_chain: Text?,  // that chain's name in SECOND, if it differs
  model: Int?,  // the model to read from FIRST (default: the first)
  second_model: Int?,  // the model to read from SECOND (default: the first)
  skip: List<Ranges>,  // residue numbers to leave out, as in 1-12,80; several act as one list
  cutoff: Cutoff = defaults.cutoff,  // alpha carbons within this many Å touch
  tolerance: Tolerance = defaults.tolerance,  // how many Å a distance in a rigid run may change
  min_run: RunLength = defaults.min_run,  // the fewest residues in a rigid run
  out: cli.File?,  // the folder that w saves in (default: contactmap-out)
}

Options is cli.Cli {
  first as "FIRST", second as "SECOND", skip as "--skip RANGES", out as "--out DIR"
}

claim never uses files except [files.read, numbered_folder.save]

type Failure { message: LogLine }

// How long the program has to finish after a signal such as SIGTERM.
const time_to_stop = 5s

fn load_shape(file: cli.File, choice: ChainChoice, model: Int?) -> Shape {
  contents = io.read(file.path()) catch e { fail Failure { message: "{e}" } }
  structure.read(contents, choice, model) catch e { fail Failure { message: "{file}: {e}" } }
}

fn load(options: Options) -> App {
  first = load_shape(
    options.first,
    if options.chain is some(id) { :named(id) } else { :first },
    options.model,
  )
  second = load_shape(
    options.second,
    if options.second_chain is some(id) { :named(id) } else { :named_or_only(first.chain_id) },
    options.second_model,
  )

  if not first.chain.residues.any((label, _) => second.chain.residues.has(label)) {
    fail Failure { message: "the two shapes have no residue label in common" }
  }

  skip = Ranges { items: options.skip.flat_map(given => copy given.items) }
  sites = matching.match_by_label(first.chain, second.chain, skip)
  if not sites.any(site => site.is_matched()) {
    fail Failure { message: "--skip left none of the labels that the two shapes have in common" }
  }

  titles = (first.title(options.first.text()), second.title(options.second.text()))
  (_, left_out) = matching.split_labels(first.chain, second.chain, skip)
  skipped = Skipped { ranges: skip, count: left_out.size }
  Options { cutoff, tolerance, min_run, .. } = options
  App(titles, Comparison(sites, Thresholds { cutoff, tolerance, min_run }), skipped)
}

// Takes over the terminal, runs the view until it ends, and then puts the terminal back.
fn run_on_screen(edit app: App, out: Path) -> ui.Ending {
  (ending, received) = terminal.full_screen(time_to_stop, screen => with ScreenIo = screen.io() {
    // With the mouse left to the terminal, residue numbers can be selected and copied.
    options = ui.Options { uses_mouse: false, uses_alt: false }
    ui.run(edit app, options, (edit draft, edit provider) => with ui.View = edit provider {
      view.show(edit draft, out)
    })
  })

  // If a signal stopped the program, it exits by that signal once main has returned.
  if received is some(signal) { Signals.exit_with_signal(signal) }
  ending
}

fn main() -> u8 {
  options = cli.read<Options>("contactmap") catch e { return cli.report(e) }
  var app = load(options) catch failure { return io.report(1, "contactmap: {failure.message}") }
  app.uses_symbols = terminal.palette(:output) is not :ansi256 | :true_color
  out: Path = if options.out is some(folder) { folder.path() } else { "contactmap-out" }
  ending = run_on_screen(edit app, out) catch e {
    return io.report(1, "contactmap: can't use the terminal: {e}")
  }

  // The screen is gone by now, so this is how the user keeps what she chose.
  for name in app.marked_names() { Console.print(printf.replace_control_chars(name)) }

  match ending {
    :quit => 0
    :interrupted => 130  // as a shell reports Ctrl-C
  }
}
