// Turns the player's inputs into the courier's actions, and asks the questions that come between.
// The rules that its claims name are in app_claims.stet.
part app_claims

import ./game {
  Game, Refusal, brings_back, can_bring_back, has_just_forgotten, is_as_before, is_same_door,
  pays_for_steps,
}
import ./room { Place, Side }

pub type Input =
  | move(Side)
  // W, A, S or D, which never walks.
  | capital_move
  | number(Int)
  | forget
  | bring_back
  | swap_item
  | use_room
  | yes
  | no
  | cancel
  // After an ending, go on to the next palace.
  | next_palace
  // Begin this palace again. During a delivery that's giving it up, so the game asks first.
  | restart
  | help
  | quit

pub type Mode =
  | exploring
  // She's picking a room to forget. `door` is the one that she'll then go through.
  | forgetting(door: Side?)
  // She has picked the room with the parcel, and is being asked whether she means it.
  | warning(place: Place, door: Side?)
  // She's at a Mirror, picking a room to step into.
  | gazing
  | reading_help
  // The quit key is next to the ones that she walks with, so a game in progress asks first.
  | confirming_quit
  // She's being asked whether to give up her delivery, and begin the palace again.
  | confirming_restart
  | finished

pub type App {
  // The palace's number.
  pub readonly palace: Int,
  pub readonly game: Game,
  pub readonly mode: Mode = :exploring,
  pub readonly message: Text = "",
  // Her fewest steps in a win of this palace, before this game.
  pub readonly earlier_best: Size? = none,
  // The screen greets her when she comes back to a saved game, until her first move.
  pub readonly is_just_back: Bool = false,
  // While this is false, the screen is marked NOT SAVED. That lasts from a save that fails until
  // one that works, or until q finds her game in its save.
  pub is_saved: Bool = true,
}
  // **A question is true of the game.** The warning is about the room that has the parcel.
  claim match @mode {
    :forgetting(door) => waits_at(@game, door)
    :warning(place, door) =>
      waits_at(@game, door) and place != @game.place and @game.rooms.get(place)?.item == :parcel
    :gazing => @game.here().kind == :mirror
    :confirming_restart => @game.is_in_progress()
    :exploring | :reading_help | :confirming_quit | :finished => true
  }

pub fn App.new(palace: Int) -> App { App { palace, game: Game.new(palace) } }

pub fn App.resumed(palace: Int, game: Game) -> App {
  claim identical(result.game, game) and result.mode is :exploring

  App { palace, game, is_just_back: true }
}

fn App.begun_again(self) -> App { App { ..App.new(@palace), earlier_best: @best() } }

pub fn App.handle(edit self, input: Input) {
  claim never panics except [game.one_more_step]
  claim terminates

  // A game goes on, by its rules, until it ends or she says yes to giving it up.
  claim if old @game.ending is none and not gives_up(old @mode, input) {
    plays_by_rules(old @game, old @mode, input, @game, @mode)
  }

  claim if input is :bring_back { leaves_her_be(old @game, @game) }
  claim if input is :capital_move { stays_put(old self, self) }
  claim helps_at_any_time(old self, input, self)
  claim lets_her_leave(old self, input, self)
  claim lets_her_give_up(old self, input, self)
  claim stays_ended(old @game, input, @game)
  claim lets_her_begin_again(old self, input, self)
  claim keeps_best(old self, self)

  @message.clear()
  @is_just_back = false
  has_ended = @game.ending is not none
  match (@mode, input) {
    (:confirming_quit, :yes) => @mode = :finished
    (:confirming_restart, :yes) => self = @begun_again()
    (_, :quit) if @game.is_in_progress() => @mode = :confirming_quit
    (_, :quit) => @mode = :finished
    (:reading_help, _) => @mode = :exploring
    (_, :help) => @mode = :reading_help
    (_, :next_palace) if has_ended => self = App.new(@palace +% 1)
    (_, :restart) if has_ended => self = @begun_again()
    (_, :restart) if @game.is_in_progress() => @mode = :confirming_restart
    else => if not has_ended {
      @dispatch(input) catch refusal { @message = refusal.message }
    }
  }
}

fn App.dispatch(edit self, input: Input) {
  claim plays_by_rules(old @game, old @mode, input, @game, @mode)

  match (@mode, input) {
    (_, :cancel) | (:confirming_quit | :confirming_restart, _) => @mode = :exploring
    (:exploring | :forgetting(_) | :gazing, :move(side)) => @walk(side)
    (:exploring | :forgetting(_) | :gazing, :capital_move) =>
      @message = "Capitals don't walk. Is Caps Lock on?"
    (:exploring, :forget) => @mode = :forgetting(none)
    (:forgetting(door), :number(number)) => {
      place = @game.place_of(number) else fail Refusal.not_remembered
      if @game.rooms[place].item == :parcel and place != @game.place {
        @mode = :warning(place, door)
      } else {
        @forget(place, door)
      }
    }
    (:warning(place, door), :yes) => @forget(place, door)
    (:warning(_, door), :no) => @mode = :forgetting(door)
    (:exploring, :bring_back) => {
      kind = @game.bring_back()
      @message = "You remember the {kind.title} again."
    }
    (:exploring, :swap_item) => @game.swap_item()
    (:exploring, :use_room) if @game.here().kind is :mirror => @mode = :gazing
    (:exploring, :use_room) => @game.use_room()
    (:gazing, :number(number)) => {
      @game.pass_through_mirror(@game.place_of(number) else fail Refusal.not_remembered)
      @mode = :exploring
    }
    else => {}
  }
}

fn App.walk(edit self, side: Side) {
  claim changes_by_input(old @game, :exploring, :move(side), @game)
  claim moves_by_input(old @game, :exploring, :move(side), @game)
  claim takes_door(old @game, side, @game, @mode)
  claim @game.hand == old @game.hand and @game.floor == old @game.floor
  claim if (old @game).here().doors.on(side) != :locked {
    every place, room in old @game.rooms { @game.rooms.get(place) == some(room) }
  }

  claim every place, room in old @game.rooms {
    @game.rooms.get(place) is some(now) and now.item == room.item
  }

  @mode = :exploring
  if @game.here().doors.on(side) is :locked { @game.unlock(side) }
  @game.walk(side) catch :eighth_room { @mode = :forgetting(side) }
}

// The room is forgotten first, so it has no say in the one that's built behind `door`.
fn App.forget(edit self, place: Place, door: Side?) {
  proved require waits_at(@game, door)
  claim gets_what_was_listed(old @game, @game)
  claim if (old @game).rooms.has(place) and place != old @game.place {
    lets_go(old @game, place, door, @game, @mode)
  }

  claim @game.hand == old @game.hand and @game.floor == old @game.floor
  claim every other, room in old @game.rooms {
    @game.rooms.get(other)
      == if other == place and place != old @game.place { none } else { some(room) }
  }

  @game.forget(place, may_come_back: door is none)
  @mode = :exploring
  if door is some(side) { @walk(side) }
}

// Her best in this palace, counting this game if she has won it.
pub fn App.best(self) -> Size? {
  claim is_no_worse(result, @earlier_best)
  claim if @game.ending == :delivered { is_no_worse(result, @game.steps) }
  claim result == @earlier_best or (@game.ending == :delivered and result == @game.steps)

  if @has_new_best() { @game.steps } else { @earlier_best }
}

pub fn App.has_new_best(self) -> Bool {
  claim result == (@game.ending == :delivered and not is_no_worse(@earlier_best, @game.steps))

  @game.ending == :delivered and beats(@game.steps, @earlier_best)
}

pub fn App.has_better_best(self, saved: Size?) -> Bool {
  claim result == not is_no_worse(saved, @best())

  @best() is some(steps) and beats(steps, saved)
}

// Takes account of the best in the palace's save.
pub fn App.recall_best(edit self, saved: Size?) {
  claim is_no_worse(@earlier_best, saved) and is_no_worse(@earlier_best, old @earlier_best)
  claim @earlier_best == saved or @earlier_best == old @earlier_best
  claim identical(self, App { ..old self, earlier_best: @earlier_best })

  if saved is some(steps) and beats(steps, @earlier_best) { @earlier_best = steps }
}

fn beats(steps: Size, best: Size?) -> Bool { steps < (best else return true) }
