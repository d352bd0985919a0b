// How long each day of a chase lasts, for a player who only watches.
import ../rules/chase { Chase }
import ./diary { cards_on }
import ./news { talents_found_on }

const time_per_landmark = 1s
const time_for_a_quiet_day = 3s
const time_per_card = 1s
const most_cards_timed = 4
const time_for_who_set_off = 1s

// These are a day's heading, its last card and a broken promise's mark.
const landmarks_besides_talents = 3

// A landmark is something that the diary has to bring into view. views/days.stet finds them, and
// shares the day's time among them, so this has to count each kind that it looks for.
pub fn most_landmarks(chase: Chase, day: Int) -> Int {
  landmarks_besides_talents + talents_found_on(chase, day).size
}

// There's time for each landmark, even if the notebook is too small to show any two together.
pub fn time_to_read(chase: Chase, day: Int) -> Duration {
  for_landmarks = time_per_landmark * most_landmarks(chase, day)
  for_cards =
    time_for_a_quiet_day + time_per_card * min(cards_on(chase, day).size, most_cards_timed)
  max(for_landmarks, for_cards) + if day == 0 { time_for_who_set_off } else { 0s }
}
