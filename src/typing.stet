// Typing ahead: a yes that would lose something only counts once its question has been drawn.
import screen_io { ScreenIo }
import tasks
import ./app { App, Input, Mode }

// The most bytes that are read ahead of the event loop.
const look_ahead = 4096

// A burst is over once no key has come for this long.
const burst_gap = 5ms

// True of a yes that mustn't count, since it came before its question was drawn.
pub fn is_blind_yes(state: App, input: Input) -> Bool {
  input is :yes and is_yes_costly(state) and Typing.is_ahead()
}

// The view calls this each time that it runs, and says whether it has room for her question.
pub fn watch_question(state: App, is_shown: Bool) {
  Typing.note_question(if is_shown and is_yes_costly(state) { state.mode } else { none })
}

// A yes would lose her parcel, her delivery or moves that aren't saved.
fn is_yes_costly(state: App) -> Bool {
  match state.mode {
    :warning(_, _) | :confirming_restart => true
    :confirming_quit => not state.is_saved
    :exploring | :forgetting(_) | :gazing | :reading_help | :finished => false
  }
}

pub shared port Typing = Backlog {
  note_question,
  is_ahead,
  has_keys,
  hold_keys,
  end_burst,
  take_keys,
}

pub type Backlog {
  // The question on the screen, if a yes to it would be costly.
  question: Mode? = none,
  // True from a new question until no key is left that came before it was drawn.
  is_typed_ahead: Bool = false,
  // These have been read from the terminal, and the event loop hasn't had them yet.
  keys: List<u8> = [],
}

pub fn Backlog.new() -> Backlog { Backlog {} }

// A question is new when a key raises it, and again when the terminal grows enough to show it.
fn Backlog.note_question(edit self, question: Mode?) {
  if question is not none and question != @question { @is_typed_ahead = true }
  @question = question
}

fn Backlog.is_ahead(self) -> Bool { @is_typed_ahead }

fn Backlog.has_keys(self) -> Bool { not @keys.is_empty() }

// Keeps keys that were already waiting at a new question.
fn Backlog.hold_keys(edit self, keys: [u8]) {
  @keys.extend(keys)
  @is_typed_ahead = true
}

// No more keys have come, so after any that are held, the next will find the question drawn.
fn Backlog.end_burst(edit self) { @is_typed_ahead = @has_keys() }

fn Backlog.take_keys(edit self, max_bytes: Size) -> List<u8> {
  rest = @keys.split_off(min(max_bytes, @keys.size))
  replace(edit @keys, rest)
}

// Stands between the event loop and the terminal. The loop handles all that it has read, draws, and
// only then reads again. So once no key is waiting, any that comes will find the question drawn.
pub data Watch {}

pub Watch is ScreenIo {
  forward size, palette, is_full_screen, hold, release, write, wait_for_resize, suspend

  fn draw(self, text: Str) -> ScreenIo.draw {
    // If it only looked after drawing, a quick answer could be taken for one that was typed ahead.
    look_for_keys()
    ScreenIo.draw(text)
  }

  fn read(self, max_bytes: Size) -> ScreenIo.read {
    look_for_keys()
    if Typing.has_keys() { :bytes(Typing.take_keys(max_bytes)) } else { ScreenIo.read(max_bytes) }
  }
}

// A long burst takes several reads, and more keys can come during a slow save.
fn look_for_keys() {
  if not Typing.is_ahead() or Typing.has_keys() { return }
  match tasks.limit_waits(burst_gap, () => ScreenIo.read(look_ahead)) {
    :bytes(waiting) if not waiting.is_empty() => Typing.hold_keys(waiting)
    else => Typing.end_burst()
  }
}
