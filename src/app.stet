// The viewer's state, and what the user can do to it. Nothing here knows about the terminal.
import ./comparison { Comparison }

pub type App {
  pub readonly titles: (Text, Text),
  // The event loop copies the App at each key, so this is shared.
  pub readonly compared: Frozen<Comparison>,
}

pub fn App.new(take titles: (Text, Text), take compared: Comparison) -> App {
  App { titles, compared: Frozen.of(compared) }
}
