// Goes from one game to another, and keeps the table and the address in step.
import ./address
import ./days
import ./saved_medals
import ./saved_scores { unsolved_level }
import ./session
import ./sources { Source }
import ./streak
import ./today

pub live next_puzzle: Source? = match session.source {
  :day(_) => :day(try streak.latest_unwon(saved_medals.ledger, today.date))
  :level(index) => :level(try unsolved_level(from: index + 1))
  :link(_) | :free(_) => :level(try unsolved_level(from: 0))
}

pub fn open(next: Source) {
  if next == session.source { return }

  address.move_on(from: session.source, to: next)
  session.put_on_table(next)
}

// A device whose clock says that it's before 2027 has no puzzle for today.
pub fn open_today() {
  today.catch_up()
  if today.date < days.first_day {
    address.explain_day(:no_such_day)
  } else {
    open(:day(today.date))
  }
}

// Back and Forward lead to a link or a day, and away from one.
task follow_address {
  restart on address.linked, address.asked_day

  if address.asked_day is some(text) {
    today.catch_up()
    address.explain_day(days.availability(text, today.date))
  }

  addressed = address.source()
  if addressed.has_address() or session.source.has_address() { session.put_on_table(addressed) }
}

task remember_level {
  restart on session.source, session.slides, session.hints_taken

  if session.source is :level(index) { address.remember_level(index) }
}

task explain_broken_link { address.explain_if_link_is_broken() }

task judge_on_arrival {
  restart on session.source

  session.judge_resumed_try()
}
