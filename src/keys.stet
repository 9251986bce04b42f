// What each key means.
import extra/tui { Key }
import ./app { Input }

pub fn input_for(key: Key) -> Input? {
  match key {
    :up => :move(:north)
    :right => :move(:east)
    :down => :move(:south)
    :left => :move(:west)
    :enter => :use_room
    :escape => :cancel
    :char(char) => input_for_char(char.lower_ascii())
    else => none
  }
}

fn input_for_char(char: Char) -> Input? {
  match char {
    'w' => :move(:north)
    'd' => :move(:east)
    's' => :move(:south)
    'a' => :move(:west)
    'f' => :forget
    ' ' => :swap_item
    'y' => :yes
    'n' => :no
    'p' => :play_on
    'r' => :retry
    '?' => :help
    'q' => :quit
    '1'..='7' => :number(Int(char) - Int('0'))
    else => none
  }
}
