// Tells the keys that were typed ahead of a question from those that came once it was drawn.
import screen_io { ScreenIo }
import tasks

// The most bytes that are read ahead of the event loop.
const look_ahead = 4096

// A burst is over once no key has come for this long.
const burst_gap = 5ms

pub shared port Typing = Backlog { note_question, is_ahead, has_keys, note_waiting, take_keys }

pub type Backlog {
  // True from a new question until no key is left that came before it was drawn.
  is_typed_ahead: Bool = false,
  // These have been read from the terminal, and the event loop hasn't had them yet.
  keys: List<u8> = [],
}

pub fn Backlog.new() -> Backlog { Backlog {} }

fn Backlog.note_question(edit self) { @is_typed_ahead = true }

fn Backlog.is_ahead(self) -> Bool { @is_typed_ahead }

fn Backlog.has_keys(self) -> Bool { not @keys.is_empty() }

fn Backlog.note_waiting(edit self, keys: [u8]) {
  @keys.extend(keys)
  @is_typed_ahead = @has_keys()
}

fn Backlog.take_keys(edit self, max_bytes: Size) -> List<u8> {
  rest = @keys.split_off(min(max_bytes, @keys.size))
  replace(edit @keys, rest)
}

// Stands between the event loop and the terminal. The loop handles all that it has read, draws, and
// only then reads again. So once no key is waiting, any that comes will find the question drawn.
pub data Watch {}

pub Watch is ScreenIo {
  forward size, palette, is_full_screen, hold, release, write, wait_for_resize, suspend

  fn draw(self, text: Str) -> ScreenIo.draw {
    // If it only looked after drawing, a quick answer could be taken for one that was typed ahead.
    look_for_keys()
    ScreenIo.draw(text)
  }

  fn read(self, max_bytes: Size) -> ScreenIo.read {
    look_for_keys()
    if Typing.has_keys() { :bytes(Typing.take_keys(max_bytes)) } else { ScreenIo.read(max_bytes) }
  }
}

// A long burst takes several reads, and more keys can come during a slow save.
fn look_for_keys() {
  if not Typing.is_ahead() or Typing.has_keys() { return }
  match tasks.limit_waits(burst_gap, () => ScreenIo.read(look_ahead)) {
    :bytes(waiting) => Typing.note_waiting(waiting)
    else => Typing.note_waiting([])
  }
}
