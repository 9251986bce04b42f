// Turns the player's inputs into the courier's actions, and asks the questions that come between.
import ./game { Game, Refusal }
import ./room { Place, Side }

pub type Input =
  | move(Side)
  | number(Int)
  | forget
  | swap_item
  | use_room
  | yes
  | no
  | cancel
  | play_on
  | retry

pub type Mode =
  | exploring
  // She's picking a room to forget. `door` is the one that she'll then go through.
  | forgetting(door: Side?)
  // She has picked the room with the parcel, and is being asked whether she means it.
  | warning(place: Place, door: Side?)

pub data App { seed: Int, game: Game, mode: Mode = :exploring, message: Text = "" }

pub fn App.new(seed: Int) -> App { App { seed, game: Game.new(seed) } }

pub fn App.handle(edit self, input: Input) {
  // **Only what she chooses.** A room leaves her memory when she names it, confirms that she did,
  // or climbs away from it.
  claim every place, room in old @game.rooms {
    if old @game.ending is none and not @game.rooms.has(place) {
      is_confirmed(old @mode, input, place)
        or (input is :use_room and @game.floor != old @game.floor)
        or (old @mode is :forgetting(_) and input == :number(room.number))
    }
  }

  // **The warning.** The parcel only goes when she says yes to a warning about its room.
  claim if old @game.ending is none and old @game.hand == :parcel { @game.is_within_reach(:parcel) }
  claim every place, room in old @game.rooms {
    if old @game.ending is none
        and room.item == :parcel
        and not is_confirmed(old @mode, input, place) {
      @game.hand == :parcel or @game.rooms.get(place)?.item == :parcel
    }
  }

  @message.clear()
  if @game.ending is none {
    @dispatch(input) catch refusal { @message = refusal.message }
  } else if input is :play_on {
    self = App.new(@seed +% 1)
  } else if input is :retry {
    self = App.new(@seed)
  }
}

spec fn is_confirmed(mode: Mode, input: Input, place: Place) -> Bool {
  mode is :warning(warned, _) and warned == place and input is :yes
}

fn App.dispatch(edit self, input: Input) {
  match (@mode, input) {
    (_, :cancel) => @mode = :exploring
    (:exploring | :forgetting(_), :move(side)) => @walk(side)
    (:exploring, :forget) => @mode = :forgetting(none)
    (:forgetting(door), :number(number)) => {
      place = @game.place_of(number) else fail Refusal.not_remembered
      if @game.rooms[place].item == :parcel and place != @game.place {
        @mode = :warning(place, door)
      } else {
        @forget(place, door)
      }
    }
    (:warning(place, door), :yes) => @forget(place, door)
    (:warning(_, door), :no) => @mode = :forgetting(door)
    (:exploring, :swap_item) => @game.swap_item()
    (:exploring, :use_room) => @game.use_room()
    else => {}
  }
}

fn App.walk(edit self, side: Side) {
  @mode = :exploring
  if @game.here().doors.on(side) is :locked { @game.unlock(side) }
  @game.walk(side) catch :memory_full { @mode = :forgetting(side) }
}

// The room is forgotten first, so it has no say in the one that's built behind `door`.
fn App.forget(edit self, place: Place, door: Side?) {
  @game.forget(place)
  @mode = :exploring
  if door is some(side) { @walk(side) }
}
