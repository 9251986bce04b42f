// What a palace keeps between runs, and the bytes of its file.
import bytes { Bytes }
import crc
import ./game { Game }

pub data Delivery {
  game: Game,
  saved_at: Moment,
  // A random number that tells one terminal's visit to the palace from another's.
  visit: Int,
} where game.is_in_progress()

// The delivery and the best share a file, so that a win changes both or neither.
pub data Save { palace: Int, delivery: Delivery? = none, best: Size? = none }

Save is Bytes { is_saved = true }

pub fn Save.is_empty(self) -> Bool { @delivery is none and @best is none }

pub fn Save.summary(self) -> Text {
  var parts = List<Text>()
  if @delivery?.game is some(game) { parts.push("floor {Int(game.floor) + 1}, step {game.steps}") }
  if @best is some(best) { parts.push("best {best}") }
  parts.join(", ")
}

pub fn Save.encode(self) -> List<u8> {
  var file = bytes.encode(self)
  file.put_be32(crc.crc32(0, file))
  file
}

// Returns none if the file is cut short or altered, or is another palace's.
pub fn decode(file: [u8], palace: Int) -> Save? {
  end = try Size.of(file.size - 4)
  if file.be32(end) != crc.crc32(0, file[..end]) { return none }
  save = try bytes.try_decode<Save>(file[..end])
  if save.palace == palace { save } else { none }
}
