// The showing that the player is watching, from Show me until Done.
import ./presence
import ./puzzle { Puzzle }
import ./saved_medals
import ./showing { Showing }
import ./sources { Source }

// While there's one, it has the table, and the player's game waits as it is.
pub var showing: Showing? = none

pub live is_on = @showing is not none

pub fn start(source: Source, puzzle: Puzzle) {
  @showing = Showing(puzzle)
  if source.name() is some(name) { saved_medals.note_showing(name, puzzle.recording.size) }
}

pub fn advance(ticks: Size) {
  if edit @showing is some(it) { it.advance(ticks) }
}

pub fn end() { @showing = none }

// A browser may keep the page as it is while another address is open, and return to it on Back.
task end_on_leaving {
  run while @is_on

  await presence.wait_for_leaving()
  end()
}
