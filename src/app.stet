// Turns the player's inputs into the courier's actions, and asks the questions that come between.
import ./game { Game, Refusal }
import ./room { Place, Side }

pub type Input = move(Side) | number(Int) | forget | cancel | next_palace | retry

pub type Mode =
  | exploring
  // She's picking a room to forget. `door` is the one that she'll then go through.
  | forgetting(door: Side?)

pub data App { seed: Int, game: Game, mode: Mode = :exploring, message: Text = "" }

pub fn App.new(seed: Int) -> App { App { seed, game: Game.new(seed) } }

pub fn App.handle(edit self, input: Input) {
  @message.clear()
  if @game.ending is none {
    @dispatch(input) catch refusal { @message = refusal.message }
  } else if input is :next_palace {
    self = App.new(@seed +% 1)
  } else if input is :retry {
    self = App.new(@seed)
  }
}

fn App.dispatch(edit self, input: Input) {
  match (@mode, input) {
    (_, :cancel) => @mode = :exploring
    (:exploring | :forgetting(_), :move(side)) => @walk(side)
    (:exploring, :forget) => @mode = :forgetting(none)
    (:forgetting(door), :number(number)) => {
      place = @game.place_of(number) else fail Refusal.not_remembered
      @forget(place, door)
    }
    else => {}
  }
}

fn App.walk(edit self, side: Side) {
  @mode = :exploring
  @game.walk(side) catch :memory_full { @mode = :forgetting(side) }
}

// The room is forgotten first, so it has no say in the one that's built behind `door`.
fn App.forget(edit self, place: Place, door: Side?) {
  @game.forget(place)
  @mode = :exploring
  if door is some(side) { @walk(side) }
}
