// What each key does.
import extra/term_ui as ui
import extra/tui { Key }
import ./app { App }
import ./geometry { Angstroms }
import ./saving

const cutoff_step: Angstroms = 0.5
const tolerance_step: Angstroms = 0.25

pub const hint = "arrows move  + - zoom  n p patches  Enter close-up  b hinges  ? keys  q quit"

pub const help: List<(Text, Text)> = [
  ("arrows or h j k l", "move the cursor"),
  ("the same with Shift", "pan by half a window"),
  ("+ -  0", "zoom in, zoom out, show the whole map"),
  ("n p", "next or previous patch, largest first"),
  ("Enter", "zoom to the patch nearest the cursor"),
  ("b B", "next or previous hinge, widest first"),
  ("r R", "next or previous rigid run"),
  ("g", "go to a residue or a pair by label"),
  ("Space", "mark the pair's residues, to print at the end"),
  ("v", "shade by first shape, second shape or change"),
  ("c C", "lower or raise the contact cutoff"),
  ("t T", "lower or raise the rigid tolerance"),
  ("s", "draw with symbols or with colors"),
  ("w", "save the figure and its tables"),
  ("q", "quit"),
]

table Direction | arrow: Key | step_key: Char | pan_key: Char | x: Int | y: Int {
  left          | :left      | 'h'            | 'H'           | -1     | 0
  down          | :down      | 'j'            | 'J'           | 0      | 1
  up            | :up        | 'k'            | 'K'           | 0      | -1
  right         | :right     | 'l'            | 'L'           | 1      | 0
}

fn typed(char: Char) -> Bool { ui.is_pressed(:char(char)) }

pub fn handle(edit app: App, out: Path) {
  for way in Direction.all {
    if ui.is_pressed(way.arrow) or typed(way.step_key) { app.view.step(way.x, way.y) }
    if ui.is_pressed(way.arrow, mods: :shift) or typed(way.pan_key) { app.view.pan(way.x, way.y) }
  }

  if typed('+') or typed('=') { app.view.zoom_in() }
  if typed('-') { app.view.zoom_out() }
  if typed('0') { app.view.fit() }
  if typed('n') { app.jump_to_patch(:next) }
  if typed('p') or typed('N') { app.jump_to_patch(:previous) }
  if ui.is_pressed(:enter) { app.zoom_to_nearest_patch() }
  if typed('b') { app.jump_to_hinge(:next) }
  if typed('B') { app.jump_to_hinge(:previous) }
  if typed('r') { app.jump_to_run(:next) }
  if typed('R') { app.jump_to_run(:previous) }
  if typed('c') { app.change_cutoff(-cutoff_step) }
  if typed('C') { app.change_cutoff(cutoff_step) }
  if typed('t') { app.change_tolerance(-tolerance_step) }
  if typed('T') { app.change_tolerance(tolerance_step) }
  if typed(' ') { app.toggle_marks() }
  if typed('v') { app.next_shading() }
  if typed('s') { app.uses_symbols = not app.uses_symbols }
  if typed('w') { app.notice = saving.save(app, out) }
  if typed('g') { app.dialog = :go_to("", false) }
  if typed('?') { app.dialog = :help }
  if typed('q') { ui.quit() }
}
