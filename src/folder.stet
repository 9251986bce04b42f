// The folder of saves, which has a file for each palace with something saved.
import io
import settings
import ./save { Save }

// A palace that has no file has an empty Save.
pub type Found = whole(Save) | damaged(file: Text)

// No save comes near this size, so a file that's larger is damaged, and isn't read.
const most_bytes = 65_536

fn home() -> Path fails io.Error {
  named = (settings.path("SEVEN_ROOMS_HOME") else settings.path("HOME/.seven-rooms")) catch _ {
    none
  }

  named else fail io.Error { path: "$HOME", reason: :missing }
}

fn file_name(palace: Int) -> Text { "palace-{palace}.save" }

fn palace_named(name: Str) -> Int? {
  palace = try name.trim_prefix("palace-").trim_suffix(".save").to_int()
  if name == file_name(palace) { palace } else { none }
}

fn path_of(palace: Int) -> Path { "{home()}/{file_name(palace)}" }

// Fails if it can't tell whether there's a file.
pub fn read(palace: Int) -> Found {
  path = path_of(palace)
  if not io.exists(path) { return :whole(Save { palace }) }
  kept = save.decode(io.read(path, most_bytes), palace) catch _ {
    // Another terminal may have just removed it.
    if io.exists(path) { none } else { some(Save { palace }) }
  }

  :whole(kept else return :damaged(path.display()))
}

// Keeps other terminals out of a palace, until it's dropped or the program ends.
pub type Lock { file: io.File }

// A lock has a file of its own, since each save is a new file. It's never removed, because another
// terminal could have it open and be about to lock it.
fn lock_path(palace: Int) -> Path { "{home()}/palace-{palace}.lock" }

// Makes the folder if it's missing. Returns none if another terminal has the palace.
pub fn lock(palace: Int) -> Lock? {
  io.make_folders(home())
  file = io.open_to_write(lock_path(palace), durable: false)
  file.lock(0s) catch io.Error { reason: :busy, .. } { return none }
  Lock { file }
}

// A lock keeps nobody out once its file has been deleted, as it is with the folder.
pub fn Lock.guards(self, palace: Int) -> Bool {
  io.stat(lock_path(palace)) is some(named) and named.is_same_file(@file.stat())
}

pub fn has_been_opened(palace: Int) -> Bool { io.exists(lock_path(palace)) }

// Once this returns, even a power cut won't undo it. If it fails, the file is still whole.
pub fn write(kept: Save) {
  path = path_of(kept.palace)
  if kept.is_empty() { io.remove(path) } else { io.save(path, kept.encode()) }
}

// Finishes any write that was killed, or failed, after its file was in place.
pub fn sync() { io.sync(home()) }

// The palaces that have a file, in rising order.
fn palaces() -> List<Int> {
  names = io.list_names(home()) catch io.Error { reason: :missing | :not_folder, .. } { return [] }
  names.filter_map(name => palace_named(name)).sorted()
}

// The palaces that have a delivery, and when each was saved, with the latest first. Any that can't
// be read is left out, since it can't be resumed.
pub fn deliveries() -> List<(Int, Moment)> {
  var found = List<(Int, Moment)>()
  numbers = palaces() catch _ { return [] }
  for palace in numbers {
    contents = read(palace) catch _ { continue }
    if contents is :whole(kept) and kept.delivery is some(delivery) {
      found.push((palace, delivery.saved_at))
    }
  }

  found.sorted_by(((_, saved_at)) => saved_at).reversed()
}

// A line for each palace with something saved.
pub fn listing() -> Text {
  var lines = ""
  for palace in palaces() {
    match read(palace) {
      :whole(kept) => if not kept.is_empty() { lines.add("{palace}: {kept.summary()}\n") }
      :damaged(_) => lines.add("{palace}: damaged\n")
    }
  }

  lines
}
