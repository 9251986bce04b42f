// Opens a palace, and keeps its save in step with the game.
import io
import ./app { App, Input, is_no_worse }
import ./folder
import ./game { Game }
import ./save { Delivery, Save }

pub type Unavailable = open_elsewhere | damaged(file: Text)

// One terminal's visit to one palace.
pub type Keeper {
  visit: Int,
  lock: folder.Lock?,
  // The delivery that this terminal resumed, or last saved.
  last: Delivery?,
  // No delivery that this terminal knows of is dated later. It's none until the first save.
  latest: Moment? = none,
}

// What the keeper has to do once a move is made.
type Duty =
  | nothing
  | store
  // She has pressed p, so the game to store is the one that she had before.
  | store_old_palace
  // Look at the save, and only store her game if it isn't there.
  | make_sure

// How this terminal has the palace's lock during a save.
type Hold =
  | hers
  // Her delivery has ended in another terminal, and mustn't come back. This lock is dropped after
  // the save, so that the next try finds the same.
  | ended_elsewhere(folder.Lock)

// The palace's saved delivery isn't the one that she's playing.
type Overtaken {}

pub fn open(palace: Int) -> (Keeper, App) fails Unavailable {
  // If the folder can't be used, she can still play.
  lock = some(take_lock(palace)) catch io.Error(_) { none }
  kept = read_whole(palace) catch io.Error(_) { Save { palace } }
  var app = match kept.delivery {
    some(delivery) => App.resumed(palace, delivery.game)
    none => App.new(palace)
  }

  // She's about to see this game as saved, so a power cut mustn't take it back.
  if has_delivery(app) { app.is_saved = try_to_sync() }

  app.recall_best(kept.best)
  (Keeper { visit: Random.below(Int.max_value()), lock, last: kept.delivery }, app)
}

// Resumes the most recently saved delivery that it can.
pub fn open_latest() -> (Keeper, App)? {
  for (palace, _) in folder.deliveries() {
    (keeper, app) = open(palace) catch _ { continue }

    // Another terminal may have ended it meanwhile.
    if has_delivery(app) { return (keeper, app) }
  }

  none
}

// Opens the first palace that has nothing saved, from this number on.
pub fn open_unplayed(first: Int) -> (Keeper, App) {
  open_from(first, app => not has_delivery(app) and app.earlier_best is none)
}

// Passes over each palace that's damaged, open in another terminal or not wanted.
fn open_from(first: Int, is_wanted: fn(App) -> Bool) -> (Keeper, App) {
  var palace = first
  loop {
    opened = some(open(palace)) catch _ { none }
    if take opened is some((keeper, app)) and is_wanted(app) { return (keeper, app) }
    palace = palace +% 1
  }
}

// A palace that has just been opened only has a game under way if that came from its save.
fn has_delivery(app: App) -> Bool { app.game.is_in_progress() }

// Makes a move, and returns once it's saved, so that the screen is never ahead of the save.
pub fn Keeper.play(edit self, edit app: App, input: Input) {
  // **From her first step, a move that changes the game is written, or else marked as not saved.**
  claim if old app.game.ending is none
      and (old app.game.steps > 0 or app.game.steps > 0)
      and looks_different(old app.game, app.game)
      and app.is_saved {
    last folder.write(kept) returned _ and is_save_of(kept, app)
  }

  // **When q says that the palace is saved,** her game has just been written or found in its save.
  claim if input is :quit and app.mode is :confirming_quit and app.is_saved {
    is_known_to_be_saved(app)
  }

  // **While it's marked as not saved, each q and each yes to quitting tries once more.**
  spec is_quitting = input is :quit or (old app.mode is :confirming_quit and input is :yes)
  claim if is_quitting and not old app.is_saved {
    if app.is_saved { is_known_to_be_saved(app) } else { Keeper.store called }
  }

  // The mark only goes when something is written, or her game is found in its save and synced.
  claim if app.is_saved and not old app.is_saved {
    folder.write returned _ or (is_known_to_be_saved(app) and folder.sync returned _)
  }

  var was = copy app
  app.handle(input)
  app.is_saved = match duty_after(was, app) {
    :nothing => was.is_saved
    :store => @try_to_store(edit app)
    :store_old_palace => @try_to_store(edit was)
    :make_sure => @make_sure(edit app)
  }

  if app.palace != was.palace { @move_on(edit app) }
}

// Decides when to save.
fn duty_after(was: App, now: App) -> Duty {
  if changes_delivery(was.game, now.game) { return :store }

  // q's question says whether the game is saved, and the save may have gone since her last move.
  if now.mode is :confirming_quit { return :make_sure }
  if was.is_saved { return :nothing }

  // A save has failed, so each way of leaving this game tries again: quitting, p and r.
  if now.mode is :finished { return :make_sure }
  if now.palace != was.palace { return :store_old_palace }
  if was.game.ending is not none and now.game.ending is none { :store } else { :nothing }
}

// A delivery begins with her first step, and lasts until it ends or she gives it up.
fn changes_delivery(was: Game, now: Game) -> Bool {
  was.ending is none and (was.steps > 0 or now.steps > 0) and not now.is_same_as(was)
}

// Opens the next palace that it can. If the one that she's leaving wasn't saved, the mark stays.
fn Keeper.move_on(edit self, edit app: App) {
  was_saved = app.is_saved
  (self, app) = open_from(app.palace, _ => true)
  if not was_saved { app.is_saved = false }
}

// Stores her game unless its save is right already. Returns whether it's then saved.
fn Keeper.make_sure(edit self, edit app: App) -> Bool {
  // A save that failed may have been put in place, and a power cut could still take it back.
  if is_in_save(app) and (app.is_saved or try_to_sync()) { return true }
  @try_to_store(edit app)
}

// False if the save can't be read, or lacks her game or her best.
fn is_in_save(app: App) -> Bool {
  kept = read_whole(app.palace) catch _ { return false }
  has_her_game = match kept.delivery {
    some(delivery) => delivery.game.is_same_as(app.game)
    none => not app.game.is_in_progress()
  }

  has_her_game and not app.has_better_best(kept.best)
}

fn try_to_sync() -> Bool {
  folder.sync() catch _ { return false }
  true
}

fn Keeper.try_to_store(edit self, edit app: App) -> Bool {
  @store(edit app) catch _ { return false }
  true
}

// Writes her game and her best. If the palace's delivery isn't hers, it only writes a better best,
// and fails.
fn Keeper.store(edit self, edit app: App) {
  claim identical(app.game, old app.game) and app.palace == old app.palace
  claim if succeeds { last folder.write(kept) returned _ and is_save_of(kept, app) }

  // **A delivery that isn't hers is left as it is.**
  claim before folder.write(now) {
    last folder.read(now.palace) returned :whole(was) and match was.delivery {
      some(found) => (old self).owns(found) or identical(now.delivery, was.delivery)
      none => true
    }
  }

  hold = @hold_palace(app.palace)
  delivery = if hold is :hers and app.game.is_in_progress() {
    some(Delivery { game: app.game, saved_at: @next_date(), visit: @visit })
  } else {
    none
  }

  // The save may have a best that couldn't be read when the palace was opened.
  kept = read_whole(app.palace)
  app.recall_best(kept.best)

  if hold is :ended_elsewhere(_) or (kept.delivery is some(found) and not @owns(found)) {
    if app.has_better_best(kept.best) { folder.write(Save { ..kept, best: app.best() }) }
    fail Overtaken {}
  }

  folder.write(Save { palace: app.palace, delivery, best: app.best() })
  @last = delivery
}

// Takes the lock if it couldn't be taken at first, or its file has gone. Another terminal may have
// been in the palace meanwhile, so this also finds out whether her delivery has ended there.
fn Keeper.hold_palace(edit self, palace: Int) -> Hold {
  if @lock?.guards(palace) == true { return :hers }
  may_have_had_visitor = folder.has_been_opened(palace)
  lock = take_lock(palace)
  is_gone = @last is not none and read_whole(palace).delivery is none
  if is_gone and may_have_had_visitor { return :ended_elsewhere(lock) }
  @lock = lock
  :hers
}

// A save is dated after the others, even if the clock has been set back since they were made.
fn Keeper.next_date(edit self) -> Moment {
  now = Clock.now()
  latest = @latest else folder.deliveries().first()?.1 else now
  date = max(now, latest + 1us)
  @latest = date
  date
}

// A save that failed may still have reached the disk, so any of this visit's counts.
fn Keeper.owns(self, found: Delivery) -> Bool {
  found.visit == @visit or (found.visit == @last?.visit and found.saved_at == @last?.saved_at)
}

fn take_lock(palace: Int) -> folder.Lock {
  folder.lock(palace) else fail Unavailable.open_elsewhere
}

fn read_whole(palace: Int) -> Save {
  match folder.read(palace) {
    :whole(kept) => kept
    :damaged(file) => fail Unavailable.damaged(file)
  }
}

spec fn is_known_to_be_saved(app: App) -> Bool {
  (last folder.write(written) returned _ and is_save_of(written, app))
    or (folder.write never called
      and last folder.read(app.palace) returned :whole(found)
      and shows_as(found, app))
}

// Resuming it would show her the game that she has, and it has her best.
spec fn shows_as(kept: Save, app: App) -> Bool {
  game = app.game
  has_her_game = match kept.delivery {
    some(delivery) => not looks_different(delivery.game, game)
    none => game.steps == 0 or game.ending is not none
  }

  has_her_game and has_her_best(kept, app)
}

spec fn has_her_best(kept: Save, app: App) -> Bool {
  is_no_worse(kept.best, app.earlier_best)
    and (app.game.ending != :delivered or is_no_worse(kept.best, app.game.steps))
}

// It has her game if that's under way, and no delivery otherwise. A win counts toward its best.
spec fn is_save_of(kept: Save, app: App) -> Bool {
  game = app.game
  has_her_game = match kept.delivery {
    some(delivery) => identical(delivery.game, game) and game.steps > 0 and game.ending is none
    none => game.steps == 0 or game.ending is not none
  }

  kept.palace == app.palace and has_her_game and has_her_best(kept, app)
}

spec fn looks_different(was: Game, now: Game) -> Bool {
  (was.floor, was.place, was.hand, was.steps, was.water, was.ending)
      != (now.floor, now.place, now.hand, now.steps, now.water, now.ending)
    or was.rooms != now.rooms
}
