// Saves what the viewer has found.
import ./app { App }
import ./figure
import ./numbered_folder { File }
import ./tables

// Returns what to tell the user.
pub fn save(app: App, out: Path) -> Text {
  compared = app.compared.value
  contents = [
    File {
      name: "map.svg",
      contents: figure.draw(app.titles, compared, app.marks, app.skipped.ranges),
    },
    File { name: "contacts.tsv", contents: tables.of_contacts(compared) },
    File { name: "residues.tsv", contents: tables.of_residues(compared, app.marks) },
  ]
  number = numbered_folder.save(out, contents) catch e { return "Not saved: {e.unquoted()}" }
  "Saved {out.display().trim_suffix("/")}/{number}"
}
