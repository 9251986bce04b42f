// The folder of saves, which has a file for each palace with something saved.
import io
import settings
import ./save { Save }

// A palace that has no file has an empty Save.
pub type Found = whole(Save) | damaged(file: Text)

// No save comes near this size, so a file that's larger is damaged, and isn't read.
const most_bytes = 65_536

fn home() -> Path fails io.Error {
  named = (settings.path("SEVEN_ROOMS_HOME") else settings.path("HOME/.seven-rooms")) catch _ {
    none
  }

  named else fail io.Error { path: "$HOME", reason: :missing }
}

fn file_name(palace: Int) -> Text { "palace-{palace}.save" }

fn palace_named(name: Str) -> Int? {
  palace = try name.trim_prefix("palace-").trim_suffix(".save").to_int()
  if name == file_name(palace) { palace } else { none }
}

fn path_of(palace: Int) -> Path { "{home()}/{file_name(palace)}" }

// Fails if it can't tell whether there's a file.
pub fn read(palace: Int) -> Found {
  path = path_of(palace)
  if not io.exists(path) { return :whole(Save { palace }) }
  kept = save.decode(io.read(path, most_bytes), palace) catch _ {
    // Another terminal may have just removed it.
    if io.exists(path) { none } else { some(Save { palace }) }
  }

  :whole(kept else return :damaged(path.display()))
}

pub fn make() { io.make_folders(home()) }

// Once this returns, even a power cut won't undo it. If it fails, the file is still whole.
pub fn write(kept: Save) {
  path = path_of(kept.palace)
  if kept.is_empty() { io.remove(path) } else { io.save(path, kept.encode()) }
}

// The palaces that have a file, in rising order.
pub fn palaces() -> List<Int> {
  names = io.list_names(home()) catch io.Error { reason: :missing | :not_folder, .. } { return [] }
  names.filter_map(name => palace_named(name)).sorted()
}

// A line for each palace with something saved.
pub fn listing() -> Text {
  var lines = ""
  for palace in palaces() {
    match read(palace) {
      :whole(kept) => if not kept.is_empty() { lines.add("{palace}: {kept.summary()}\n") }
      :damaged(_) => lines.add("{palace}: damaged\n")
    }
  }

  lines
}
