// The player's best score on each level and day, by its name, which sources.stet gives.
import json { Json }
import ./compass { Score }

pub data Progress { bests: Map<Text, Score> = Map() }
pub Progress is Json

// A saved score may be from before its table was changed, so a win can have fewer matches than a
// loss. It still outranks it.
spec fn is_no_worse(best: Score, other: Score) -> Bool {
  best.matches == best.total or best.matches >= other.matches
}

pub fn Progress.note(edit self, name: Str, score: Score) {
  claim @bests.get(name) is some(best) and is_no_worse(best, score)
  claim @bests.get(name) == score or @bests.get(name) == old @bests.get(name)

  // A worse try never costs anyone a score that they've earned, on this puzzle or another.
  claim every puzzle, earned in old @bests {
    @bests.get(puzzle) is some(best) and is_no_worse(best, earned)
  }

  // No other puzzle gains a score, or has its score changed.
  claim every other: Text { other == name or @bests.get(other) == old @bests.get(other) }

  // A puzzle is solved by a win, by nothing else, and for good.
  claim @is_solved(name) == (old @is_solved(name) or score.matches == score.total)

  if @is_solved(name) { return }
  if @bests.get(name) is some(best) and best.matches >= score.matches and not score.is_perfect() {
    return
  }

  @bests[name] = score
}

pub fn Progress.is_solved(self, name: Str) -> Bool {
  claim result == (@bests.get(name) is some(best) and best.matches == best.total)

  @bests.get(name) is some(best) and best.is_perfect()
}
