// The little tunes that mark each turn of the story, in semitones above middle C.
import ../rules/chase { Chase }
import ./news { talents_found_on }

const setting_out: List<Int> = [2, 4, 6, 9, 11, 14, 16]
const discovery: List<Int> = [14, 18, 21, 26]
const another_day: List<Int> = [9]
const quarrel: List<Int> = [9, 5, 9, 5, 2]
const home_in_peace: List<Int> = [14, 9, 6, 2]
pub const feast: List<Int> = [2, 6, 9, 14, 9, 6, 4, 7, 11, 16, 11, 7, 9, 13, 16, 21, 18, 14]
pub const lament: List<Int> = [14, 12, 10, 9, 5, 4, 2]

pub fn on_day(chase: Chase, day: Int) -> List<Int> {
  if day == 0 { return setting_out }
  if talents_found_on(chase, day).is_empty() { another_day } else { discovery }
}

pub fn at_homecoming(chase: Chase) -> List<Int> {
  if chase.reunions.any(reunion => reunion.outcome == :refused) { quarrel } else { home_in_peace }
}
