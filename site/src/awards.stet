// What the player has earned, and what help would cost them.
import ./medals { Medal }
import ./saved_medals
import ./session
import ./streak
import ./today

pub live medal: Medal? = saved_medals.ledger.medal_on(try session.source.name())

// This is none unless the next hint would lower the medal.
pub live medal_after_hint: Medal? = if session.has_hint and session.source.name() is some(name) {
  saved_medals.ledger.lowered_by_hint(name, session.recording.size, session.hints_taken)
} else {
  none
}

// This is none unless watching would lower the medal.
pub live medal_after_showing: Medal? = saved_medals.ledger.lowered_by_showing(
  try session.source.name(),
  session.recording.size,
  session.hints_taken,
)

pub live streak_days = streak.streak(saved_medals.ledger, today.date)
pub live is_today_won = streak.is_won(saved_medals.ledger, today.date)
