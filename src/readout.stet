// The lines below the map: the pair under the cursor, and what the colors mean.
import extra/tui { Run, Style }
import ./app { App }
import ./palette
import ./tiles { Tile }
import ./wording

pub fn cursor_line(app: App) -> List<Run> {
  line = wording.pair_line(app.compared.value, app.view.cursor)
  [
    Run { text: line.names, style: Style { bold: true } },
    Run { text: line.measures },
    Run { text: line.verdict, style: palette.change_style(line.change) },
  ]
}

pub fn legend(app: App) -> List<Run> {
  var runs = List<Run>()
  for (swatches, meaning) in legend_entries(app) {
    runs += swatches.map(tile => swatch(tile, app.uses_symbols))
    runs.push(Run { text: " {meaning}  " })
  }

  runs
}

fn legend_entries(app: App) -> List<(List<Tile>, Text)> {
  var entries: List<(List<Tile>, Text)> = [([:gained], "gained"), ([:lost], "lost")]
  if app.view.zoom.sites > 1 or app.uses_symbols { entries.push(([:mixed], "both")) }
  if app.shading is :movement {
    entries.push(([:closer(2), :closer(0)], "closer"))
    entries.push(([:steady], "steady"))
    entries.push(([:farther(0), :farther(2)], "farther"))
  } else {
    entries.push(([:kept], "kept"))
    entries.push(([:apart(0), :apart(3), :apart(7), :apart(11)], "near to far"))
  }

  entries.push(([:missing], "missing"))
  entries
}

fn swatch(tile: Tile, uses_symbols: Bool) -> Run {
  if uses_symbols {
    return Run { text: palette.symbol(tile), style: palette.symbol_style(tile) }
  }

  Run { text: "  ", style: Style { background: palette.color(tile) } }
}
