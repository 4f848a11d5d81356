// The days, a month at a time, and the streak.
import icons { Icon }
import time { Date, YearMonth }
import ./awards
import ./days { first_day, name_of }
import ./medal_view { MedalBadge }
import ./saved_medals
import ./saved_scores
import ./session
import ./today
import ./wording { day_text, month_text, streak_text }

const weekdays = ["Mon", "Tue", "Wed", "Thu", "Fri", "Sat", "Sun"]
const first_month = first_day.year_month()

pub view Calendar(on.pick: Date) {
  // Until the player turns a page, the calendar keeps up with today.
  var turned_to: YearMonth? = none

  // A device's clock may say that it's before 2027.
  live last_month = max(today.date.year_month(), first_month)
  live month = @turned_to else @last_month

  <section class="calendar" aria-label="Calendar">
    <div class="month">
      <h3 aria-live="polite">{month_text(@month)}</h3>
      <p class="streak">{streak_text(awards.streak_days)}</p>
      <button
        class="ghost icon"
        aria-label="Previous month"
        disabled={@month <= first_month}
        on.click={@turned_to = @month.plus_months(-1)}
      >
        <Icon name={icons.chevron_left}/>
      </button>
      <button
        class="ghost icon"
        aria-label="Next month"
        disabled={@month >= @last_month}
        on.click={@turned_to = @month.plus_months(1)}
      >
        <Icon name={icons.chevron_right}/>
      </button>
    </div>
    <div class="days">
      for name in weekdays { <span class="weekday" aria-hidden="true">{name}</span> }
      for day in @month.first_day().through(@month.last_day()) key name_of(day) {
        <Day day={day} on.pick={on.pick(day)}/>
      }
    </div>
  </section>
}

view Day(day: Date, on.pick) {
  live medal = saved_medals.ledger.medal_on(name_of(day))
  live best = saved_scores.progress.bests.get(name_of(day))
  live label = match (@medal, @best) {
    (some(medal), _) => "{day_text(day)}, {medal.label}"
    (none, some(best)) => "{day_text(day)}, best: {best.matches} of {best.total}"
    (none, none) => day_text(day)
  }

  <button
    class="plain day"
    class.today={day == today.date}
    style.grid-column="{day.weekday()}"
    aria-label={@label}
    aria-current={session.source == :day(day)}
    disabled={day > today.date}
    on.click={on.pick()}
  >
    <span>"{day.day}"</span>
    if @medal is some(medal) {
      <small><MedalBadge medal={medal}/></small>
    } else if @best is some(best) {
      <small>"{best.matches} of {best.total}"</small>
    }
  </button>
}
