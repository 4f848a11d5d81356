// The puzzle for each date.
//
// Finding a fair puzzle means playing a thousand slides, which would take a browser too long. So
// scout/almanac.stet has found them, and almanac.txt has a link's code for each day. Weekdays and
// tables fall together every 42 days, and the almanac begins again after 378, which is the first
// multiple of that to exceed a year.
import time { Date, days_between }
import ./code
import ./puzzle { Puzzle }

pub const first_day = Date { year: 2027, month: 1, day: 1 }

const almanac_file: [u8] = embed "almanac.txt"
const almanac: List<Text> = almanac_file.utf8_lossy().lines().map(line => "{line}")

pub fn puzzle_for(day: Date) -> Puzzle {
  require day >= first_day

  entry = almanac[days_between(first_day, day) % almanac.size]
  code.decode(entry) else panic("the almanac has no puzzle for {day}")
}
