// Opens a palace, and keeps its save in step with the game.
import io
import ./app { App, Input }
import ./folder
import ./save { Delivery, Save }

pub type Unavailable = damaged(file: Text)

// One terminal's visit to one palace.
pub type Keeper { visit: Int }

pub fn open(palace: Int) -> (Keeper, App) fails Unavailable {
  // If the folder can't be read, she can still play.
  kept = read_whole(palace) catch io.Error(_) { Save { palace } }
  var app = match kept.delivery {
    some(delivery) => App.resumed(palace, delivery.game)
    none => App.new(palace)
  }

  app.recall_best(kept.best)
  (Keeper { visit: Random.below(Int.max_value()) }, app)
}

// Opens the first palace that it can, from this number on.
fn open_from(first: Int) -> (Keeper, App) {
  var palace = first
  loop {
    return open(palace) catch _ {
      palace = palace +% 1
      continue
    }
  }
}

// Makes a move, and returns once it's saved, so that the screen is never ahead of the save.
pub fn Keeper.play(edit self, edit app: App, input: Input) {
  var was = copy app
  app.handle(input)
  if app.seed != was.seed {
    // This is the last chance for an ending that wasn't saved.
    is_saved = was.is_saved or @try_to_store(edit was)
    (self, app) = open_from(app.seed)
    app.is_saved = is_saved
  } else {
    app.is_saved = if needs_saving(was, app) { @try_to_store(edit app) } else { was.is_saved }
  }
}

fn needs_saving(was: App, now: App) -> Bool {
  if now.game.is_same_as(was.game) { return false }

  // Beginning again after an ending changes nothing in the save, unless that ending isn't in it.
  if was.game.ending is not none { return not was.is_saved }
  was.game.steps > 0 or now.game.steps > 0
}

fn Keeper.try_to_store(self, edit app: App) -> Bool {
  @store(edit app) catch _ { return false }
  true
}

fn Keeper.store(self, edit app: App) {
  folder.make()
  kept = read_whole(app.seed)
  delivery = if app.game.is_in_progress() {
    some(Delivery { game: app.game, saved_at: Clock.now(), visit: @visit })
  } else {
    none
  }

  // The save may have a best that couldn't be read when the palace was opened.
  app.recall_best(kept.best)
  folder.write(Save { palace: app.seed, delivery, best: app.best() })
}

fn read_whole(palace: Int) -> Save {
  match folder.read(palace) {
    :whole(kept) => kept
    :damaged(file) => fail Unavailable.damaged(file)
  }
}
