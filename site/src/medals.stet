// The medal that a win earns, and the hints that count against it. A puzzle goes by its name, which
// sources.stet gives.
import json { Json }
import time { Date }
import ./hints { hint_on }
import ./puzzle { max_slides }

// They're in order, from best to worst.
pub table Medal | label: Str {
  gold          | "Gold"
  silver        | "Silver"
  bronze        | "Bronze"
}

pub Medal is Json

pub data Win { medal: Medal, won_on: Date }

pub Win is Json {
  is_saved = true
  won_on as "scored_on"
}

pub fn medal_for(slide_count: Size, hints_taken: Size) -> Medal {
  require slide_count > 0

  claim (result == :gold) == (hints_taken == 0)

  // It goes by what the player was told, and not by how often they asked.
  claim (result == :gold)
    == (every i in 0..slide_count { hint_on(i, slide_count, hints_taken) is none })
  claim (result == :bronze)
    == (any i in 0..slide_count { hint_on(i, slide_count, hints_taken) == :whole_slide })

  if hints_taken == 0 { return :gold }
  if hints.give_a_whole_slide(slide_count, hints_taken) { :bronze } else { :silver }
}

// For each puzzle, the most hints that any try has had, and the first win.
pub type Ledger { pub readonly hints: Map<Text, Size>, pub readonly wins: Map<Text, Win> }

pub fn Ledger.new() -> Ledger { Ledger { hints: Map(), wins: Map() } }

pub fn Ledger.hints_on(self, name: Str) -> Size { @hints.get(name) else 0 }

pub fn Ledger.medal_on(self, name: Str) -> Medal? { @wins.get(name)?.medal }

// Every try is given the same hints in the same order, so the longest run has told all the others'.
pub fn Ledger.note_hints(edit self, name: Str, hints_taken: Size) {
  claim @hints_on(name) == max(old @hints_on(name), hints_taken)
  claim every other: Text { other == name or @hints_on(other) == old @hints_on(other) }
  claim identical(@wins, old @wins)

  @hints[name] = max(@hints_on(name), hints_taken)
}

// A showing gives each slide's full hint, so it counts as taking them all.
pub fn Ledger.note_showing(edit self, name: Str, slide_count: Size) {
  require 0 < slide_count <= max_slides

  claim @hints_on(name) == max(old @hints_on(name), 2 * slide_count)
  claim every other: Text { other == name or @hints_on(other) == old @hints_on(other) }
  claim identical(@wins, old @wins)

  // Nobody who has been shown the answer earns more than Bronze by copying it.
  claim medal_for(slide_count, @hints_on(name)) == :bronze

  @note_hints(name, hints.count(slide_count))
}

// Takes in a win whose medal has been decided, perhaps by another tab.
pub fn Ledger.keep_win(edit self, name: Str, win: Win) {
  claim @wins.get(name) == (old @wins.get(name) else win)
  claim every other: Text { other == name or @wins.get(other) == old @wins.get(other) }
  claim identical(@hints, old @hints)

  if not @wins.has(name) { @wins[name] = win }
}

pub fn Ledger.note_win(edit self, name: Str, slide_count: Size, won_on: Date) {
  require slide_count > 0

  claim if not old @wins.has(name) {
    @wins.get(name) == Win { medal: medal_for(slide_count, @hints_on(name)), won_on }
  }

  // Nobody's medal or streak is changed by playing again, and no other puzzle gains one.
  claim every won, first in old @wins { @wins.get(won) == first }
  claim every other: Text { other == name or @wins.has(other) == old @wins.has(other) }
  claim identical(@hints, old @hints)

  @keep_win(name, Win { medal: medal_for(slide_count, @hints_on(name)), won_on })
}

// What the medal would fall to, if a try that has had this many hints took another. It's none if
// that would cost nothing.
pub fn Ledger.lowered_by_hint(self, name: Str, slide_count: Size, hints_taken: Size) -> Medal? {
  require slide_count > 0 and hints_taken < 2 * slide_count

  spec before = medal_for(slide_count, max(@hints_on(name), hints_taken))
  spec after = medal_for(slide_count, max(@hints_on(name), hints_taken + 1))
  claim (result is none) == (@wins.has(name) or after == before)
  claim if result is some(medal) { medal == after and Int(after) > Int(before) }

  if @wins.has(name) or hints_taken < @hints_on(name) { return none }
  next = medal_for(slide_count, hints_taken + 1)
  if next == medal_for(slide_count, hints_taken) { none } else { next }
}

// What the medal would fall to, if the player watched. It's none if that would cost nothing.
pub fn Ledger.lowered_by_showing(self, name: Str, slide_count: Size, hints_taken: Size) -> Medal? {
  require slide_count > 0

  spec before = medal_for(slide_count, max(@hints_on(name), hints_taken))
  claim result == if @wins.has(name) or before == :bronze { none } else { some(Medal.bronze) }

  counted = max(@hints_on(name), hints_taken)
  if @wins.has(name) or hints.give_a_whole_slide(slide_count, counted) { none } else { :bronze }
}
