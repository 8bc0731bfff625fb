import ./shapes { chain_of, hairpin, matched, straight }

test "each pair has a tile, and a missing residue's are neither gained nor lost" {
  sites = matched(chain_of(hairpin(8, 4)), chain_of(straight(8), [2]))
  compared = Comparison(sites, comparison.defaults)
  var view = Viewport(8)
  view.resize(8, 8)
  expect in_view(compared, view, :first)[1][..3] == [:missing, :missing, :outside]
  expect in_view(compared, view, :first)[7][..4] == [:lost, :missing, :apart(0), :apart(1)]
  expect in_view(compared, view, :second)[7][2..6] == [:apart(4), :apart(2), :apart(1), :kept]
  expect in_view(compared, view, :movement)[7][2..6] == [:farther(2), :farther(0), :steady, :steady]
}

test "at any zoom, a tile shows just the changes of its pairs" (
  seed: u64,
  room: u8,
  zooms: u8,
  pan: (i8, i8),
  shading: Shading,
) {
  sites = shapes.random_sites(seed)
  var view = Viewport(sites.size)
  view.resize(1 + Int(room) % 40, 1 + Int(room) % 30)
  for _ in 0..zooms % 4 { view.zoom_in() }
  view.step(pan.0, pan.1)
  for y, row in in_view(Comparison(sites, comparison.defaults), view, shading) {
    for x, tile in row {
      (down, across) = (view.sites_in(view.top + y), view.sites_in(view.left + x))
      var changes = List<Change>()
      for a in down.start..down.end {
        for b in across.start..min(across.end, a) {
          changes.push(contacts.change_between(sites[a], sites[b], 8.0))
        }
      }

      expect tile.shows_gain() == changes.has(:gained) and tile.shows_loss() == changes.has(:lost)
    }
  }
}
