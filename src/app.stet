// Turns the player's inputs into the courier's actions, and asks the questions that come between.
import ./game {
  Game, Refusal, brings_back, can_bring_back, has_just_forgotten, is_as_before, is_same_door,
  pays_for_steps,
}
import ./room { Place, Side }

pub type Input =
  | move(Side)
  // W, A, S or D, which never walks.
  | capital_move
  | number(Int)
  | forget
  | bring_back
  | swap_item
  | use_room
  | yes
  | no
  | cancel
  // After an ending, go on to the next palace.
  | next_palace
  // Begin this palace again. During a delivery that's giving it up, so the game asks first.
  | restart
  | help
  | quit

pub type Mode =
  | exploring
  // She's picking a room to forget. `door` is the one that she'll then go through.
  | forgetting(door: Side?)
  // She has picked the room with the parcel, and is being asked whether she means it.
  | warning(place: Place, door: Side?)
  // She's at a Mirror, picking a room to step into.
  | gazing
  | reading_help
  // The quit key is next to the ones that she walks with, so a game in progress asks first.
  | confirming_quit
  // She's being asked whether to give up her delivery, and begin the palace again.
  | confirming_restart
  | finished

pub type App {
  // The palace's number.
  pub readonly palace: Int,
  pub readonly game: Game,
  pub readonly mode: Mode = :exploring,
  pub readonly message: Text = "",
  // Her fewest steps in a win of this palace, before this game.
  pub readonly earlier_best: Size? = none,
  // The screen greets her when she comes back to a saved game, until her first move.
  pub readonly is_just_back: Bool = false,
  // While this is false, the screen is marked NOT SAVED. That lasts from a save that fails until
  // one that works, or until q finds her game in its save.
  pub is_saved: Bool = true,
}
  // **A question is true of the game.** The warning is about the room that has the parcel.
  claim match @mode {
    :forgetting(door) => waits_at(@game, door)
    :warning(place, door) =>
      waits_at(@game, door) and place != @game.place and @game.rooms.get(place)?.item == :parcel
    :gazing => @game.here().kind == :mirror
    :confirming_restart => @game.is_in_progress()
    :exploring | :reading_help | :confirming_quit | :finished => true
  }

pub fn App.new(palace: Int) -> App { App { palace, game: Game.new(palace) } }

pub fn App.resumed(palace: Int, game: Game) -> App {
  claim identical(result.game, game) and result.mode is :exploring

  App { palace, game, is_just_back: true }
}

// Her best in this palace, counting this game if she has won it.
pub fn App.best(self) -> Size? {
  claim is_no_worse(result, @earlier_best)
  claim if @game.ending == :delivered { is_no_worse(result, @game.steps) }
  claim result == @earlier_best or (@game.ending == :delivered and result == @game.steps)

  if @has_new_best() { @game.steps } else { @earlier_best }
}

pub fn App.has_new_best(self) -> Bool {
  claim result == (@game.ending == :delivered and not is_no_worse(@earlier_best, @game.steps))

  @game.ending == :delivered and beats(@game.steps, @earlier_best)
}

pub fn App.has_better_best(self, saved: Size?) -> Bool {
  claim result == not is_no_worse(saved, @best())

  @best() is some(steps) and beats(steps, saved)
}

// Takes account of the best in the palace's save.
pub fn App.recall_best(edit self, saved: Size?) {
  claim is_no_worse(@earlier_best, saved) and is_no_worse(@earlier_best, old @earlier_best)
  claim @earlier_best == saved or @earlier_best == old @earlier_best
  claim identical(self, App { ..old self, earlier_best: @earlier_best })

  if saved is some(steps) and beats(steps, @earlier_best) { @earlier_best = steps }
}

fn beats(steps: Size, best: Size?) -> Bool { steps < (best else return true) }

pub spec fn is_no_worse(best: Size?, than: Size?) -> Bool {
  other = than else return true
  best is some(steps) and steps <= other
}

fn App.begun_again(self) -> App { App { ..App.new(@palace), earlier_best: @best() } }

pub fn App.handle(edit self, input: Input) {
  claim never panics except [game.one_more_step]
  claim terminates

  // A game goes on, by these rules, until it ends or she says yes to giving it up.
  spec gives_up = old @mode is :confirming_restart and input is :yes
  spec goes_on = old @game.ending is none and not gives_up
  claim if goes_on { forgets_by_choice(old @game, old @mode, input, @game) }
  claim if goes_on {
    keeps_parcel_unless_warned(old @game, old @mode, input, @game)
  }

  claim if goes_on { changes_by_input(old @game, old @mode, input, @game) }
  claim if goes_on { moves_by_input(old @game, old @mode, input, @game) }
  claim if goes_on { pays_for_steps(old @game, @game) }
  claim if goes_on { asks_with_reason(old @game, old @mode, input, @mode) }
  claim if goes_on { obeys_input(old @game, old @mode, input, @game, @mode) }
  claim if goes_on { gets_what_was_listed(old @game, @game) }
  claim if goes_on { keeps_last_forgotten(old @game, old @mode, input, @game) }

  // **Bringing back is free.** It never moves her, or changes her hand or a room that she has.
  claim if input is :bring_back { leaves_her_be(old @game, @game) }

  // **Help at any time.** Neither opening it nor closing it changes the game.
  claim if input is not :quit {
    (@mode is :reading_help) == (input is :help and old @mode is not :reading_help)
  }

  claim if input is :help or old @mode is :reading_help { identical(@game, old @game) }

  // **Capitals don't walk,** and leave a question about a room as it was.
  claim if input is :capital_move {
    identical(@game, old @game)
      and (@mode == old @mode
        or old @mode is :reading_help | :confirming_quit | :confirming_restart)
  }

  // **She can always leave,** and is only asked first during a delivery.
  claim if input is :quit {
    @mode == if @game.ending is none and @game.steps > 0 { :confirming_quit } else { :finished }
  }

  claim if old @mode is :confirming_quit and input is :yes { @mode is :finished }

  // **She can give up** wherever quitting would ask, except in the help. Only a yes does it.
  claim (@mode is :confirming_restart)
    == (input is :restart
      and old @game.ending is none
      and old @game.steps > 0
      and old @mode is not :reading_help)
  claim if gives_up {
    identical(@game, Game.new(@palace)) and @mode is :exploring
  } else if @mode is :confirming_restart or old @mode is :confirming_restart {
    identical(@game, old @game)
  }

  // **Her steps are never taken from her** unless the game has ended or she has given it up.
  claim if goes_on { @game.steps >= old @game.steps }

  // **The end is the end.** All that can change the game then is beginning again.
  claim if old @game.ending is not none and input is not :next_palace | :restart {
    identical(@game, old @game)
  }

  // **She can always begin again** after the end, and nothing else changes the palace's number.
  claim if old @game.ending is not none
      and old @mode is not :reading_help
      and input is :next_palace | :restart {
    @game.steps == 0
      and @game.ending is none
      and @game.forgotten is none
      and @mode is :exploring
      and @palace == if input is :next_palace { old @palace +% 1 } else { old @palace }
  } else {
    @palace == old @palace
  }

  // **Her best is kept** for as long as she stays in the palace, and only a win changes it.
  claim if @palace == old @palace {
    is_no_worse(@best(), (old self).best())
      and (@best() == (old self).best() or @game.ending == :delivered)
  }

  @message.clear()
  @is_just_back = false
  has_ended = @game.ending is not none
  match (@mode, input) {
    (:confirming_quit, :yes) => @mode = :finished
    (:confirming_restart, :yes) => self = @begun_again()
    (_, :quit) if @game.is_in_progress() => @mode = :confirming_quit
    (_, :quit) => @mode = :finished
    (:reading_help, _) => @mode = :exploring
    (_, :help) => @mode = :reading_help
    (_, :next_palace) if has_ended => self = App.new(@palace +% 1)
    (_, :restart) if has_ended => self = @begun_again()
    (_, :restart) if @game.is_in_progress() => @mode = :confirming_restart
    else => if not has_ended {
      @dispatch(input) catch refusal { @message = refusal.message }
    }
  }
}

fn App.dispatch(edit self, input: Input) {
  claim forgets_by_choice(old @game, old @mode, input, @game)
  claim keeps_parcel_unless_warned(old @game, old @mode, input, @game)
  claim changes_by_input(old @game, old @mode, input, @game)
  claim moves_by_input(old @game, old @mode, input, @game)
  claim pays_for_steps(old @game, @game)
  claim asks_with_reason(old @game, old @mode, input, @mode)
  claim obeys_input(old @game, old @mode, input, @game, @mode)
  claim gets_what_was_listed(old @game, @game)
  claim keeps_last_forgotten(old @game, old @mode, input, @game)

  match (@mode, input) {
    (_, :cancel) | (:confirming_quit | :confirming_restart, _) => @mode = :exploring
    (:exploring | :forgetting(_) | :gazing, :move(side)) => @walk(side)
    (:exploring | :forgetting(_) | :gazing, :capital_move) =>
      @message = "Capitals don't walk. Is Caps Lock on?"
    (:exploring, :forget) => @mode = :forgetting(none)
    (:forgetting(door), :number(number)) => {
      place = @game.place_of(number) else fail Refusal.not_remembered
      if @game.rooms[place].item == :parcel and place != @game.place {
        @mode = :warning(place, door)
      } else {
        @forget(place, door)
      }
    }
    (:warning(place, door), :yes) => @forget(place, door)
    (:warning(_, door), :no) => @mode = :forgetting(door)
    (:exploring, :bring_back) => {
      kind = @game.bring_back()
      @message = "You remember the {kind.title} again."
    }
    (:exploring, :swap_item) => @game.swap_item()
    (:exploring, :use_room) if @game.here().kind is :mirror => @mode = :gazing
    (:exploring, :use_room) => @game.use_room()
    (:gazing, :number(number)) => {
      @game.pass_through_mirror(@game.place_of(number) else fail Refusal.not_remembered)
      @mode = :exploring
    }
    else => {}
  }
}

fn App.walk(edit self, side: Side) {
  claim changes_by_input(old @game, :exploring, :move(side), @game)
  claim moves_by_input(old @game, :exploring, :move(side), @game)
  claim takes_door(old @game, side, @game, @mode)
  claim @game.hand == old @game.hand and @game.floor == old @game.floor
  claim if (old @game).here().doors.on(side) != :locked {
    every place, room in old @game.rooms { @game.rooms.get(place) == some(room) }
  }

  claim every place, room in old @game.rooms {
    @game.rooms.get(place) is some(now) and now.item == room.item
  }

  @mode = :exploring
  if @game.here().doors.on(side) is :locked { @game.unlock(side) }
  @game.walk(side) catch :eighth_room { @mode = :forgetting(side) }
}

// The room is forgotten first, so it has no say in the one that's built behind `door`.
fn App.forget(edit self, place: Place, door: Side?) {
  proved require waits_at(@game, door)
  claim gets_what_was_listed(old @game, @game)
  claim if (old @game).rooms.has(place) and place != old @game.place {
    lets_go(old @game, place, door, @game, @mode)
  }

  claim @game.hand == old @game.hand and @game.floor == old @game.floor
  claim every other, room in old @game.rooms {
    @game.rooms.get(other)
      == if other == place and place != old @game.place { none } else { some(room) }
  }

  @game.forget(place, may_come_back: door is none)
  @mode = :exploring
  if door is some(side) { @walk(side) }
}

// **A slip can always be taken back,** and leaves no trace on the game. Only the prover uses this.
pub fn forgetting_is_undone(take state: App, place: Place) -> ProofOnly<Bool> {
  proved require state.mode is :exploring and state.game.ending is none
  proved require state.game.rooms.has(place) and place != state.game.place
  claim result

  spec was = state.game
  number = state.game.rooms[place].number
  state.handle(:forget)
  state.handle(:number(number))
  if state.mode is :warning(_, _) { state.handle(:yes) }
  spec was_gone = not state.game.rooms.has(place)
  prove has_just_forgotten(was, place, state.game)
  prove can_bring_back(state.game)
  state.handle(:bring_back)
  proof_only(was_gone and is_as_before(was, state.game) and state.mode is :exploring)
}

// **At a question, in the help and after an ending, u is like Space.** Only the prover uses this.
pub fn is_like_space(state: App) -> ProofOnly<Bool> {
  proved require state.mode is not :exploring or state.game.ending is not none
  claim result

  var by_u = copy state, by_space = copy state
  by_u.handle(:bring_back)
  by_space.handle(:swap_item)
  proof_only(identical(by_u, by_space) and identical(by_u.game, state.game))
}

spec fn leaves_her_be(was: Game, now: Game) -> Bool {
  (was.floor, was.place, was.hand, was.steps, was.water, was.ending)
      == (now.floor, now.place, now.hand, now.steps, now.water, now.ending)
    and every place, room in was.rooms { now.rooms.get(place) == some(room) }
}

// **The room that can come back is the last that she forgot with f,** on this floor.
spec fn keeps_last_forgotten(was: Game, mode: Mode, input: Input, now: Game) -> Bool {
  if now.floor != was.floor { return now.forgotten is none }
  if mode is :exploring and input is :bring_back { return brings_back(was, now) }
  is_on_purpose = mode is :forgetting(none) | :warning(_, none)
  if is_on_purpose and any place, _ in was.rooms { not now.rooms.has(place) } {
    now.forgotten is some(last)
      and not now.rooms.has(last.place)
      and was.rooms.get(last.place) == some(last.room)
  } else {
    now.forgotten == was.forgotten
  }
}

// **Only what she chooses.** A room leaves her memory when she names it, confirms that she did, or
// climbs away from it.
spec fn forgets_by_choice(was: Game, mode: Mode, input: Input, now: Game) -> Bool {
  every place, room in was.rooms {
    now.rooms.has(place)
      or (mode is :forgetting(_) and input == :number(room.number))
      or is_confirmed(mode, input, place)
      or (input is :use_room and now.floor != was.floor)
  }
}

// **The warning.** The parcel stays in her hand or in its room, unless she says yes to a warning
// about that room.
spec fn keeps_parcel_unless_warned(was: Game, mode: Mode, input: Input, now: Game) -> Bool {
  (was.hand != :parcel or has_parcel(now, was.place)) and every place, room in was.rooms {
    room.item != :parcel or has_parcel(now, place) or is_confirmed(mode, input, place)
  }
}

spec fn has_parcel(game: Game, place: Place) -> Bool {
  game.hand == :parcel or game.rooms.get(place)?.item == :parcel
}

spec fn is_confirmed(mode: Mode, input: Input, place: Place) -> Bool {
  mode is :warning(warned, _) and warned == place and input is :yes
}

// **Only by the key for it.** An item moves when she asks to swap, a gate opens when she uses its
// room, and a door unlocks when she walks into it. Nothing else about a room ever changes.
spec fn changes_by_input(was: Game, mode: Mode, input: Input, now: Game) -> Bool {
  is_swap = mode is :exploring and input is :swap_item
  is_use = mode is :exploring and input is :use_room
  (is_swap or now.hand == was.hand) and every place, room in was.rooms {
    if now.floor == was.floor and now.rooms.get(place) is some(after) {
      is_here = place == was.place
      after.number == room.number
        and after.kind == room.kind
        and (after.item == room.item or (is_swap and is_here and after.item == was.hand))
        and (after.gate == room.gate
          or (is_use and is_here and was.hand == room.gate and after.gate is none))
        and every side: Side {
          after.doors.on(side) == room.doors.on(side)
            or (was.hand == :iron_key
              and room.doors.on(side) == :locked
              and after.doors.on(side) == :open
              and input is :move(toward)
              and is_same_door(was.place, toward, place, side))
        }
    }
  }
}

// **She only goes where she's sent,** and the only room that's built is the one that she enters.
// The only other that can appear is the one that she asks to bring back.
spec fn moves_by_input(was: Game, mode: Mode, input: Input, now: Game) -> Bool {
  is_sent = match (mode, input) {
    (:exploring | :forgetting(_) | :gazing, :move(side)) => was.place.next(side) == some(now.place)
    (:forgetting(some(side)), :number(_)) => was.place.next(side) == some(now.place)
    (:warning(_, some(side)), :yes) => was.place.next(side) == some(now.place)
    (:gazing, :number(number)) => was.rooms.get(now.place)?.number == number
    else => false
  }

  is_way_on =
    mode is :exploring and input is :use_room and was.hand == :parcel and was.here().gate is none
  (now.place == was.place or is_sent)
    and (now.floor == was.floor or (is_way_on and was.here().kind == :stairs))
    and (now.ending != :delivered
      or was.ending == :delivered
      or (is_way_on and was.here().kind == :throne))
    and every place, _ in now.rooms {
      was.rooms.has(place)
        or place == now.place
        or (mode is :exploring and input is :bring_back and was.forgotten?.place == place)
    }
}

// **She gets what was listed.** If she forgets a room to enter another, the new one is of a kind in
// the outlook for that choice.
spec fn gets_what_was_listed(was: Game, now: Game) -> Bool {
  now.floor != was.floor or now.place == was.place or every place, _ in was.rooms {
    now.rooms.has(place) or was.outlook(now.place, place).kinds.has(now.here().kind)
  }
}

// If there's a door, it's an open one to an eighth room.
spec fn waits_at(game: Game, door: Side?) -> Bool {
  side = door else return true
  game.here().doors.on(side) == :open
    and game.rooms.size == 7
    and game.place.next(side) is some(next)
    and not game.rooms.has(next)
}

// **No question out of the blue.** A number only forgets after she asked to, or walked into an
// eighth room, and a yes is only about the room that she named.
spec fn asks_with_reason(was: Game, mode: Mode, input: Input, next_mode: Mode) -> Bool {
  next_mode == mode or match next_mode {
    :forgetting(door) => match (mode, input) {
      (:warning(_, earlier), :no) => door == earlier
      (_, :forget) => door is none
      (_, :move(side)) => door == side
      else => false
    }
    :warning(place, door) => mode == :forgetting(door)
      and input is :number(number)
      and was.rooms.get(place)?.number == number
    :gazing => input is :use_room
    :reading_help => input is :help
    :confirming_quit => input is :quit
    :confirming_restart => input is :restart
    :finished => (mode is :confirming_quit and input is :yes) or (input is :quit and was.steps == 0)
    :exploring => true
  }
}

// **Her inputs work.** The rules above would all hold of a game that ignored her, and this one
// wouldn't.
spec fn obeys_input(was: Game, mode: Mode, input: Input, now: Game, next_mode: Mode) -> Bool {
  match (mode, input) {
    (:exploring | :forgetting(_) | :gazing, :move(side)) => takes_door(was, side, now, next_mode)
    (:exploring, :forget) => next_mode == :forgetting(none)
    (:exploring, :swap_item) => now.hand == was.here().item and now.here().item == was.hand
    (:exploring, :use_room) => uses_room(was, now, next_mode)
    (:forgetting(door), :number(number)) => every place, room in was.rooms {
      if room.number == number and place != was.place {
        if room.item == :parcel {
          next_mode == :warning(place, door)
        } else {
          lets_go(was, place, door, now, next_mode)
        }
      }
    }
    (:warning(place, door), :yes) => lets_go(was, place, door, now, next_mode)
    (:warning(_, door), :no) => next_mode == :forgetting(door)
    (:gazing, :number(number)) => every place, room in was.rooms {
      if room.number == number and place != was.place {
        now.place == place and next_mode is :exploring
      }
    }
    (_, :cancel) => next_mode is :exploring
    else => true
  }
}

spec fn takes_door(was: Game, side: Side, now: Game, next_mode: Mode) -> Bool {
  door = was.here().doors.on(side)
  next = was.place.next(side) else return true
  if door == :wall or (door == :locked and was.hand != :iron_key) { return now.place == was.place }
  if was.rooms.has(next) or was.rooms.size < 7 {
    now.place == next and next_mode is :exploring
  } else {
    next_mode == :forgetting(side)
  }
}

spec fn lets_go(was: Game, place: Place, door: Side?, now: Game, next_mode: Mode) -> Bool {
  not now.rooms.has(place) and next_mode is :exploring and match door {
    some(side) => was.place.next(side) == some(now.place)
    none => now.place == was.place
  }
}

spec fn uses_room(was: Game, now: Game, next_mode: Mode) -> Bool {
  room = was.here()
  if room.kind == :mirror { return next_mode is :gazing }
  if room.gate is some(key) { return was.hand != key or now.here().gate is none }
  if was.hand != :parcel { return true }
  match room.kind {
    :stairs => Int(now.floor) == Int(was.floor) + 1
    :throne => now.ending == :delivered
    else => true
  }
}
