// The rules that App.handle is proved to keep. They're written apart from the code that they check.
// `was` and `mode` are from before an input, and `now` and `next_mode` from after it.
part of app

// ## During a game

spec fn plays_by_rules(was: Game, mode: Mode, input: Input, now: Game, next_mode: Mode) -> Bool {
  forgets_by_choice(was, mode, input, now)
    and keeps_parcel_unless_warned(was, mode, input, now)
    and changes_by_input(was, mode, input, now)
    and moves_by_input(was, mode, input, now)
    and pays_for_steps(was, now)
    and gets_what_was_listed(was, now)
    and asks_with_reason(was, mode, input, next_mode)
    and obeys_input(was, mode, input, now, next_mode)
    and keeps_last_forgotten(was, mode, input, now)
}

// **Only what she chooses.** A room leaves her memory when she names it, confirms that she did, or
// climbs away from it.
spec fn forgets_by_choice(was: Game, mode: Mode, input: Input, now: Game) -> Bool {
  every place, room in was.rooms {
    now.rooms.has(place)
      or (mode is :forgetting(_) and input == :number(room.number))
      or is_confirmed(mode, input, place)
      or (input is :use_room and now.floor != was.floor)
  }
}

// **The warning.** The parcel stays in her hand or in its room, unless she says yes to a warning
// about that room.
spec fn keeps_parcel_unless_warned(was: Game, mode: Mode, input: Input, now: Game) -> Bool {
  (was.hand != :parcel or has_parcel(now, was.place)) and every place, room in was.rooms {
    room.item != :parcel or has_parcel(now, place) or is_confirmed(mode, input, place)
  }
}

spec fn has_parcel(game: Game, place: Place) -> Bool {
  game.hand == :parcel or game.rooms.get(place)?.item == :parcel
}

spec fn is_confirmed(mode: Mode, input: Input, place: Place) -> Bool {
  mode is :warning(warned, _) and warned == place and input is :yes
}

// **Only by the key for it.** An item moves when she asks to swap, a gate opens when she uses its
// room, and a door unlocks when she walks into it. Nothing else about a room ever changes.
spec fn changes_by_input(was: Game, mode: Mode, input: Input, now: Game) -> Bool {
  is_swap = mode is :exploring and input is :swap_item
  is_use = mode is :exploring and input is :use_room
  (is_swap or now.hand == was.hand) and every place, room in was.rooms {
    if now.floor == was.floor and now.rooms.get(place) is some(after) {
      is_here = place == was.place
      after.number == room.number
        and after.kind == room.kind
        and (after.item == room.item or (is_swap and is_here and after.item == was.hand))
        and (after.gate == room.gate
          or (is_use and is_here and was.hand == room.gate and after.gate is none))
        and every side: Side {
          after.doors.on(side) == room.doors.on(side)
            or (was.hand == :iron_key
              and room.doors.on(side) == :locked
              and after.doors.on(side) == :open
              and input is :move(toward)
              and is_same_door(was.place, toward, place, side))
        }
    }
  }
}

// **She only goes where she's sent,** and the only room that's built is the one that she enters.
// The only other that can appear is the one that she asks to bring back.
spec fn moves_by_input(was: Game, mode: Mode, input: Input, now: Game) -> Bool {
  is_sent = match (mode, input) {
    (:exploring | :forgetting(_) | :gazing, :move(side)) => was.place.next(side) == some(now.place)
    (:forgetting(some(side)), :number(_)) => was.place.next(side) == some(now.place)
    (:warning(_, some(side)), :yes) => was.place.next(side) == some(now.place)
    (:gazing, :number(number)) => was.rooms.get(now.place)?.number == number
    else => false
  }

  is_way_on =
    mode is :exploring and input is :use_room and was.hand == :parcel and was.here().gate is none
  (now.place == was.place or is_sent)
    and (now.floor == was.floor or (is_way_on and was.here().kind == :stairs))
    and (now.ending != :delivered
      or was.ending == :delivered
      or (is_way_on and was.here().kind == :throne))
    and every place, _ in now.rooms {
      was.rooms.has(place)
        or place == now.place
        or (mode is :exploring and input is :bring_back and was.forgotten?.place == place)
    }
}

// **She gets what was listed.** If she forgets a room to enter another, the new one is of a kind in
// the outlook for that choice.
spec fn gets_what_was_listed(was: Game, now: Game) -> Bool {
  now.floor != was.floor or now.place == was.place or every place, _ in was.rooms {
    now.rooms.has(place) or was.outlook(now.place, place).kinds.has(now.here().kind)
  }
}

// If there's a door, it's an open one to an eighth room.
spec fn waits_at(game: Game, door: Side?) -> Bool {
  side = door else return true
  game.here().doors.on(side) == :open
    and game.rooms.size == 7
    and game.place.next(side) is some(next)
    and not game.rooms.has(next)
}

// **No question out of the blue.** A number only forgets after she asked to, or walked into an
// eighth room, and a yes is only about the room that she named.
spec fn asks_with_reason(was: Game, mode: Mode, input: Input, next_mode: Mode) -> Bool {
  next_mode == mode or match next_mode {
    :forgetting(door) => match (mode, input) {
      (:warning(_, earlier), :no) => door == earlier
      (_, :forget) => door is none
      (_, :move(side)) => door == side
      else => false
    }
    :warning(place, door) => mode == :forgetting(door)
      and input is :number(number)
      and was.rooms.get(place)?.number == number
    :gazing => input is :use_room
    :reading_help => input is :help
    :confirming_quit => input is :quit
    :confirming_restart => input is :restart
    :finished => (mode is :confirming_quit and input is :yes) or (input is :quit and was.steps == 0)
    :exploring => true
  }
}

// **Her inputs work.** The rules above would all hold of a game that ignored her, and this one
// wouldn't.
spec fn obeys_input(was: Game, mode: Mode, input: Input, now: Game, next_mode: Mode) -> Bool {
  match (mode, input) {
    (:exploring | :forgetting(_) | :gazing, :move(side)) => takes_door(was, side, now, next_mode)
    (:exploring, :forget) => next_mode == :forgetting(none)
    (:exploring, :swap_item) => now.hand == was.here().item and now.here().item == was.hand
    (:exploring, :use_room) => uses_room(was, now, next_mode)
    (:forgetting(door), :number(number)) => every place, room in was.rooms {
      if room.number == number and place != was.place {
        if room.item == :parcel {
          next_mode == :warning(place, door)
        } else {
          lets_go(was, place, door, now, next_mode)
        }
      }
    }
    (:warning(place, door), :yes) => lets_go(was, place, door, now, next_mode)
    (:warning(_, door), :no) => next_mode == :forgetting(door)
    (:gazing, :number(number)) => every place, room in was.rooms {
      if room.number == number and place != was.place {
        now.place == place and next_mode is :exploring
      }
    }
    (_, :cancel) => next_mode is :exploring
    else => true
  }
}

spec fn takes_door(was: Game, side: Side, now: Game, next_mode: Mode) -> Bool {
  door = was.here().doors.on(side)
  next = was.place.next(side) else return true
  if door == :wall or (door == :locked and was.hand != :iron_key) { return now.place == was.place }
  if was.rooms.has(next) or was.rooms.size < 7 {
    now.place == next and next_mode is :exploring
  } else {
    next_mode == :forgetting(side)
  }
}

spec fn lets_go(was: Game, place: Place, door: Side?, now: Game, next_mode: Mode) -> Bool {
  not now.rooms.has(place) and next_mode is :exploring and match door {
    some(side) => was.place.next(side) == some(now.place)
    none => now.place == was.place
  }
}

spec fn uses_room(was: Game, now: Game, next_mode: Mode) -> Bool {
  room = was.here()
  if room.kind == :mirror { return next_mode is :gazing }
  if room.gate is some(key) { return was.hand != key or now.here().gate is none }
  if was.hand != :parcel { return true }
  match room.kind {
    :stairs => Int(now.floor) == Int(was.floor) + 1
    :throne => now.ending == :delivered
    else => true
  }
}

// **Capitals don't walk,** and leave a question about a room as it was.
spec fn stays_put(was: App, now: App) -> Bool {
  identical(now.game, was.game)
    and (now.mode == was.mode or was.mode is :reading_help | :confirming_quit | :confirming_restart)
}

// ## Taking back a forgetting

// **The room that can come back is the last that she forgot with f,** on this floor.
spec fn keeps_last_forgotten(was: Game, mode: Mode, input: Input, now: Game) -> Bool {
  if now.floor != was.floor { return now.forgotten is none }
  if mode is :exploring and input is :bring_back { return brings_back(was, now) }
  is_on_purpose = mode is :forgetting(none) | :warning(_, none)
  if is_on_purpose and any place, _ in was.rooms { not now.rooms.has(place) } {
    now.forgotten is some(last)
      and not now.rooms.has(last.place)
      and was.rooms.get(last.place) == some(last.room)
  } else {
    now.forgotten == was.forgotten
  }
}

// **Bringing back is free.** It never moves her, or changes her hand or a room that she has.
spec fn leaves_her_be(was: Game, now: Game) -> Bool {
  (was.floor, was.place, was.hand, was.steps, was.water, was.ending)
      == (now.floor, now.place, now.hand, now.steps, now.water, now.ending)
    and every place, room in was.rooms { now.rooms.get(place) == some(room) }
}

// **A slip can always be taken back,** and leaves no trace on the game. Only the prover uses this.
pub fn forgetting_is_undone(take state: App, place: Place) -> ProofOnly<Bool> {
  proved require state.mode is :exploring and state.game.ending is none
  proved require state.game.rooms.has(place) and place != state.game.place
  claim result

  spec was = state.game
  number = state.game.rooms[place].number
  state.handle(:forget)
  state.handle(:number(number))
  if state.mode is :warning(_, _) { state.handle(:yes) }
  spec was_gone = not state.game.rooms.has(place)
  prove has_just_forgotten(was, place, state.game)
  prove can_bring_back(state.game)
  state.handle(:bring_back)
  proof_only(was_gone and is_as_before(was, state.game) and state.mode is :exploring)
}

// **At a question, in the help and after an ending, u is like Space.** Only the prover uses this.
pub fn is_like_space(state: App) -> ProofOnly<Bool> {
  proved require state.mode is not :exploring or state.game.ending is not none
  claim result

  var by_u = copy state, by_space = copy state
  by_u.handle(:bring_back)
  by_space.handle(:swap_item)
  proof_only(identical(by_u, by_space) and identical(by_u.game, state.game))
}

// ## Help, quitting and beginning again

// **Help at any time.** Neither opening it nor closing it changes the game.
spec fn helps_at_any_time(was: App, input: Input, now: App) -> Bool {
  opens_help = input is :help and was.mode is not :reading_help
  (input is :quit or (now.mode is :reading_help) == opens_help)
    and if input is :help or was.mode is :reading_help { identical(now.game, was.game) }
}

// **She can always leave,** and is only asked first during a delivery.
spec fn lets_her_leave(was: App, input: Input, now: App) -> Bool {
  has_delivery = now.game.ending is none and now.game.steps > 0
  match (was.mode, input) {
    (_, :quit) => now.mode == if has_delivery { :confirming_quit } else { :finished }
    (:confirming_quit, :yes) => now.mode is :finished
    else => true
  }
}

// **She can give up** wherever quitting would ask, except in the help. Only a yes does it.
spec fn lets_her_give_up(was: App, input: Input, now: App) -> Bool {
  asks_to = input is :restart
    and was.game.ending is none
    and was.game.steps > 0
    and was.mode is not :reading_help
  (now.mode is :confirming_restart) == asks_to
    and if gives_up(was.mode, input) {
      identical(now.game, Game.new(now.palace)) and now.mode is :exploring
    } else if now.mode is :confirming_restart or was.mode is :confirming_restart {
      identical(now.game, was.game)
    }
}

spec fn gives_up(mode: Mode, input: Input) -> Bool { mode is :confirming_restart and input is :yes }

// **The end is the end.** All that can change the game then is beginning again.
spec fn stays_ended(was: Game, input: Input, now: Game) -> Bool {
  was.ending is none or input is :next_palace | :restart or identical(now, was)
}

// **She can always begin again** after the end, and nothing else changes the palace's number.
spec fn lets_her_begin_again(was: App, input: Input, now: App) -> Bool {
  if was.game.ending is not none
      and was.mode is not :reading_help
      and input is :next_palace | :restart {
    now.game.steps == 0
      and now.game.ending is none
      and now.game.forgotten is none
      and now.mode is :exploring
      and now.palace == if input is :next_palace { was.palace +% 1 } else { was.palace }
  } else {
    now.palace == was.palace
  }
}

// ## Her best

// **Her best is kept** for as long as she stays in the palace, and only a win changes it.
spec fn keeps_best(was: App, now: App) -> Bool {
  if now.palace != was.palace { return true }
  is_no_worse(now.best(), was.best())
    and (now.best() == was.best() or now.game.ending == :delivered)
}

pub spec fn is_no_worse(best: Size?, than: Size?) -> Bool {
  other = than else return true
  best is some(steps) and steps <= other
}
