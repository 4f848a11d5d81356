// What the days that have been won add up to.
import time { Date }
import ./days { first_day, name_of }
import ./medals { Ledger }

pub fn is_won(ledger: Ledger, day: Date) -> Bool { ledger.wins.has(name_of(day)) }

fn was_won_on_its_date(ledger: Ledger, today: Date, days_ago: Size) -> Bool {
  day = today.plus_days(-days_ago) else return false
  ledger.wins.get(name_of(day)) is some(win) and win.won_on == day
}

pub fn streak(ledger: Ledger, today: Date) -> Size {
  // Nobody loses their streak while there's still time to win today.
  spec end = if was_won_on_its_date(ledger, today, 0) { 0 } else { 1 }
  claim every days_ago in end..end + result { was_won_on_its_date(ledger, today, days_ago) }
  claim not was_won_on_its_date(ledger, today, end + result)

  latest = if was_won_on_its_date(ledger, today, 0) { 0 } else { 1 }
  var count = 0
  while was_won_on_its_date(ledger, today, latest + count) { count += 1 }

  count
}

pub fn latest_unwon(ledger: Ledger, today: Date) -> Date? {
  claim if result is some(day) { first_day <= day <= today and not is_won(ledger, day) }

  // No day is passed over.
  claim every day: Date {
    if first_day <= day <= today and not is_won(ledger, day) {
      result is some(latest) and day <= latest
    }
  }

  var day = today
  while day >= first_day {
    invariant every later: Date {
      if day < later <= today { is_won(ledger, later) }
    }

    if not is_won(ledger, day) { return day }
    day = try day.plus_days(-1)
  }

  none
}
