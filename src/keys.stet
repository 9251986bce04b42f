// What each key means.
import extra/tui { Event, Key }
import ./app { Input }

pub fn input_for(event: Event) -> Input? {
  match event {
    :key(key, :plain) => input_for_key(key)

    // These are the front of a key whose rest is late. They count as Esc, since the rest is read as
    // typing, and the digits in an arrow with Shift or Ctrl would otherwise name a room.
    :key(:char('['), :alt) => :cancel
    :unknown(bytes) if is_cut_short(bytes) => :cancel
    else => none
  }
}

fn is_cut_short(sequence: [u8]) -> Bool {
  rest = sequence.strip_prefix("\x1b[") else return false
  rest.all(byte => byte is '0'..='9' | ';')
}

fn input_for_key(key: Key) -> Input? {
  match key {
    :up => :move(:north)
    :right => :move(:east)
    :down => :move(:south)
    :left => :move(:west)
    :enter => :use_room
    :escape => :cancel
    // An arrow's last byte is a capital from A to D, and a slow link can deliver it alone.
    :char('W' | 'A' | 'S' | 'D') => :capital_move
    :char(char) => input_for_char(char.lower_ascii())
    else => none
  }
}

fn input_for_char(char: Char) -> Input? {
  match char {
    'w' => :move(:north)
    'd' => :move(:east)
    's' => :move(:south)
    'a' => :move(:west)
    'f' => :forget
    'u' => :bring_back
    ' ' => :swap_item
    'y' => :yes
    'n' => :no
    'p' => :next_palace
    'r' => :restart
    '?' => :help
    'q' => :quit
    '1'..='7' => :number(Int(char) - Int('0'))
    else => none
  }
}
