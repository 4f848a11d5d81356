// Keeps the best scores in the browser.
import storage
import ./catalog { levels }
import ./compass { Score }
import ./progress { Progress }

live slot = storage.slot("progress", Progress {})
pub live progress = @slot.value

pub fn note(name: Str, score: Score) { @slot.change(it => it.note(name, score)) }

// The search wraps round, to pick up levels that were skipped.
pub fn unsolved_level(from: Int) -> Int? {
  order = List.filled_by(levels.size, i => (from + i) % levels.size)
  try order.first_where(index => not @progress.is_solved(levels[index].name()))
}
