// The viewer's state, and what the user can do to it. Nothing here knows about the terminal.
import ./comparison { Comparison, Cutoff, Thresholds, Tolerance }
import ./contacts { Pair }
import ./geometry { Angstroms }
import ./ranges { Ranges }
import ./rigid { Hinge }
import ./tiles { Shading }
import ./viewport { Viewport }
import ./wording

pub type Dialog = closed | help | go_to(typed: Text, is_refused: Bool)

// What the user left out, and how many of either shape's labels that was.
pub data Skipped { ranges: Ranges, count: Size }

pub type App {
  pub readonly titles: (Text, Text),
  pub readonly skipped: Skipped,
  // The event loop copies the App at each key, so this is shared.
  pub readonly compared: Frozen<Comparison>,
  pub view: Viewport,
  pub readonly shading: Shading = :first,
  pub uses_symbols: Bool = false,  // for a terminal with too few colors
  pub dialog: Dialog = :closed,
  pub notice: Text? = none,  // shown until the next key
  // Sites that the user wants to label, in order.
  pub readonly marks: List<Size> = [],
  // The patch and the hinge that were last jumped to.
  pub readonly patch: Size? = none,
  pub readonly hinge: Size? = none,
}

pub fn App.new(take titles: (Text, Text), take compared: Comparison, take skipped: Skipped) -> App {
  var app = App {
    titles,
    skipped,
    view: Viewport(compared.sites.size),
    compared: Frozen.of(compared),
  }

  app.jump_to_patch(:next)
  app
}

pub fn App.next_shading(edit self) {
  @shading = Shading.all[(Int(@shading) + 1) % Shading.all.size]
}

pub type Way = next | previous

// Goes around a list. Returns none if it's empty.
fn neighbor(current: Size?, count: Size, way: Way) -> Size? {
  if count == 0 { return none }
  match way {
    :next => if current is some(at) { (at + 1) % count } else { 0 }
    :previous => ((current else 0) + count - 1) % count
  }
}

pub fn App.jump_to_patch(edit self, way: Way) {
  @patch = neighbor(@patch, @compared.patches.size, way)
  if @patch is some(at) { @view.jump_to(@compared.patches[at].heart()) }
}

fn App.nearest_patch(self) -> Size? {
  @compared.patches.find_min_by(patch => patch.steps_from(@view.cursor))
}

pub fn App.zoom_to_nearest_patch(edit self) {
  nearest = @nearest_patch() else return
  @patch = nearest
  @view.jump_to(@compared.patches[nearest].heart())
  (low, high) = @compared.patches[nearest].corners()
  @view.frame_box(low, high)
}

pub fn App.jump_to_hinge(edit self, way: Way) {
  @hinge = neighbor(@hinge, @compared.hinges.size, way)
  at = @hinge else return
  Hinge { first, last, .. } = @compared.hinges[at]
  @view.jump_to(Pair { row: max(first, last), column: min(first, last) })
}

// Goes along the diagonal from the cursor's row, to the start of a run.
pub fn App.jump_to_run(edit self, way: Way) {
  row = @view.cursor.row
  starts = @compared.runs.map(run => run.span.start)
  if starts.is_empty() { return }
  start = match way {
    :next => starts.first_where(site => site > row) else starts[0]
    :previous => starts.last_where(site => site < row) else starts[starts.size - 1]
  }

  @view.jump_to(Pair { row: start, column: start })
}

// A step that would take a threshold out of its range does nothing.
pub fn App.change_cutoff(edit self, step: Angstroms) {
  spec before = old @compared.thresholds
  claim @compared.sites == old @compared.sites
  claim @compared.thresholds == Thresholds { ..before, cutoff: @compared.thresholds.cutoff }

  sum = @compared.thresholds.cutoff.checked_add(step) else return
  cutoff = Cutoff.of(sum) else return
  @compare_again(Thresholds { ..@compared.thresholds, cutoff })
  @patch = @nearest_patch()
}

pub fn App.change_tolerance(edit self, step: Angstroms) {
  spec before = old @compared.thresholds
  claim @compared.sites == old @compared.sites
  claim @compared.thresholds == Thresholds { ..before, tolerance: @compared.thresholds.tolerance }

  sum = @compared.thresholds.tolerance.checked_add(step) else return
  tolerance = Tolerance.of(sum) else return
  @compare_again(Thresholds { ..@compared.thresholds, tolerance })
  @hinge = none
}

fn App.compare_again(edit self, thresholds: Thresholds) {
  @compared = Frozen.of(Comparison(copy @compared.sites, thresholds))
}

// Marks both residues of the cursor's pair, or unmarks them if they're both marked already.
pub fn App.toggle_marks(edit self) {
  both = [@view.cursor.column, @view.cursor.row]
  if both.all(site => @marks.has(site)) {
    @marks.retain(site => not both.has(site))
  } else {
    for site in both { _ = @marks.push_unique(site) }
    @marks.sort()
  }
}

pub fn App.marked_names(self) -> List<Text> {
  @marks.map(site => wording.site_name(@compared.sites[site]))
}

// Takes one label or two. Returns false, and stays put, unless they're on the map.
pub fn App.go_to(edit self, typed: Str) -> Bool {
  found = typed.words().map(word => @compared.sites.find_where(site => "{site.label}" == word))
  match found {
    [some(site)] => @view.jump_to(Pair { row: site, column: site })
    [some(a), some(b)] => @view.jump_to(Pair { row: max(a, b), column: min(a, b) })
    else => return false
  }

  true
}
