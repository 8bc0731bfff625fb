// The viewer's state, and what the user can do to it. Nothing here knows about the terminal.
import ./comparison { Comparison }
import ./tiles { Shading }
import ./viewport { Viewport }

pub type App {
  pub readonly titles: (Text, Text),
  // The event loop copies the App at each key, so this is shared.
  pub readonly compared: Frozen<Comparison>,
  pub view: Viewport,
  pub readonly shading: Shading = :first,
}

pub fn App.new(take titles: (Text, Text), take compared: Comparison) -> App {
  App { titles, view: Viewport(compared.sites.size), compared: Frozen.of(compared) }
}

pub fn App.next_shading(edit self) {
  @shading = Shading.all[(Int(@shading) + 1) % Shading.all.size]
}
