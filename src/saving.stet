// Saves the sick machines of the selected tile.
import ./app { App }
import ./sick_file

// Returns what to say on the bottom line.
pub fn save_tile(app: App) -> Text {
  claim before sick_file.save(saved) {
    saved == app.sick_in_tile().map(id => app.snapshot.machines[id].name) and saved.size > 0
  }

  names = app.sick_in_tile().map(id => app.snapshot.machines[id].name)
  if names.is_empty() { return "No sick machine in this tile" }
  file = sick_file.save(names) catch e { return "Can't write {e.file}: {e.reason}" }
  "Wrote {names.size.with_noun("sick machine", "sick machines")} to {file}"
}
