// Slides and dates, in the words that the page uses for them.
import time { Date, YearMonth }
import ./hints { hint_on }
import ./slide { Aim, Gate, Slide, degrees_per_aim }

pub fn gate_text(gate: Gate) -> Text { "{gate} o'clock" }

pub fn aim_text(aim: Aim) -> Text {
  if aim == 0 { return "straight" }
  "{aim.abs() * degrees_per_aim}° {if aim < 0 { "left" } else { "right" }}"
}

pub fn slide_text(it: Slide) -> Text {
  "{gate_text(it.gate)}, {aim_text(it.aim)}, {it.pace.name}, {it.spin.name}"
}

pub fn month_text(month: YearMonth) -> Text { "{time.month_names[month.month - 1]} {month.year}" }

pub fn day_text(day: Date) -> Text { "{day.day} {month_text(day.year_month())}" }

pub fn streak_text(days: Size) -> Text { "Streak: {days.with_noun("day", "days")}" }

// What the hints taken so far say about one recorded slide.
pub fn hint_text(recording: [Slide], index: Size, hints_taken: Size) -> Text? {
  match try hint_on(index, recording.size, hints_taken) {
    :gate => "start from {gate_text(recording[index].gate)}"
    :whole_slide => slide_text(recording[index])
  }
}

pub fn newest_hint_text(recording: [Slide], hints_taken: Size) -> Text? {
  index = try hints.newest_index(recording.size, hints_taken)
  "Hint: {try hint_text(recording, index, hints_taken)} (slide {index + 1})"
}
