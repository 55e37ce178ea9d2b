// Choosing a room from the list, apart from how it's drawn.
import ./progress { Progress }
import ./puzzle { RoomNumber }

pub type RoomList {
  pub readonly numbers: List<RoomNumber>,
  pub readonly chosen_row: Size,
  pub readonly typed: Text = "",
  // The last key asked for a room that doesn't exist.
  pub readonly was_refused: Bool = false,
}

const always_listed = 9

pub fn RoomList.new(progress: Progress, current: RoomNumber) -> RoomList {
  var numbers = progress.played_rooms() + [current, progress.lowest_unwon_room()]
  for number in 1..=always_listed { numbers.push(number) }
  numbers.sort()
  numbers.dedup()
  RoomList { chosen_row: numbers.find(current) else panic("the current room is listed"), numbers }
}

// Goes this many rows down, or up if it's negative, if there's a row there.
pub fn RoomList.move_choice(edit self, offset: Int) {
  (@typed, @was_refused) = ("", false)
  if 0 <= @chosen_row + offset < @numbers.size { @chosen_row += offset }
}

// Signs and separators are taken too, so that -1 and 1.5 are refused, and not read as 1 and 15.
pub fn RoomList.type_char(edit self, char: Char) {
  @was_refused = false
  if char is '0'..='9' | '+' | '-' or (char is '.' | ',' and not @typed.is_empty()) {
    @typed.push_char(char)
  }
}

pub fn RoomList.erase_char(edit self) {
  @was_refused = false
  _ = @typed.pop()
}

// Returns the room that was typed, or else the chosen one. Returns none if there's no such room.
pub fn RoomList.submit(edit self) -> RoomNumber? {
  if @typed.is_empty() { return @numbers[@chosen_row] }
  number = if @typed.to_int() is some(value) { RoomNumber.of(value) } else { none }
  (@typed, @was_refused) = ("", number is none)
  number
}
