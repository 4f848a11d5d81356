// The puzzle for each date.
//
// Finding a fair puzzle means playing a thousand slides, which would take a browser too long. So
// scout/almanac.stet has found them, and almanac.txt has a link's code for each day. Weekdays and
// tables fall together every 42 days, and the almanac begins again after 378, which is the first
// multiple of that to exceed a year.
import time { Date, days_between }
import ./code
import ./puzzle { Puzzle }

pub const first_day = Date { year: 2027, month: 1, day: 1 }

const almanac_file: [u8] = embed "almanac.txt"
const almanac: List<Text> = almanac_file.utf8_lossy().lines().map(line => "{line}")

pub type Availability = no_such_day | not_out_yet | out(Date)

// Whether the date that's written here, as in 2027-03-01, can be played today.
pub fn availability(text: Str, today: Date) -> Availability {
  claim (result is :out(_)) == (Date.parse(text) is some(day) and first_day <= day <= today)
  claim if result is :out(day) { Date.parse(text) == day }
  claim (result == :no_such_day) == not (Date.parse(text) is some(day) and day >= first_day)

  day = Date.parse(text) else return :no_such_day
  if day < first_day { :no_such_day } else if day > today { :not_out_yet } else { :out(day) }
}

pub fn puzzle_for(day: Date) -> Puzzle {
  require day >= first_day

  entry = almanac[days_between(first_day, day) % almanac.size]
  code.decode(entry) else panic("the almanac has no puzzle for {day}")
}

// What a day is saved under.
pub fn name_of(day: Date) -> Text { "{day}" }
