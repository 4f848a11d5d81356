// The player's best score on each level, by the level's title. A day counts as a level here.
import json { Json }
import ./compass { Score }

pub data Progress { bests: Map<Text, Score> = Map() }
pub Progress is Json

// A saved score may be from before its table was changed, so a win can have fewer matches than a
// loss. It still outranks it.
spec fn is_no_worse(best: Score, other: Score) -> Bool {
  best.matches == best.total or best.matches >= other.matches
}

pub fn Progress.note(edit self, title: Str, score: Score) {
  claim @bests.get(title) is some(best) and is_no_worse(best, score)
  claim @bests.get(title) == score or @bests.get(title) == old @bests.get(title)

  // A worse try never costs anyone a score that they've earned, on this level or another.
  claim every level, earned in old @bests {
    @bests.get(level) is some(best) and is_no_worse(best, earned)
  }

  // No other level gains a score, or has its score changed.
  claim every level: Text { level == title or @bests.get(level) == old @bests.get(level) }

  // A level is solved by a win, by nothing else, and for good.
  claim @is_solved(title) == (old @is_solved(title) or score.matches == score.total)

  if @is_solved(title) { return }
  if @bests.get(title) is some(best) and best.matches >= score.matches and not score.is_perfect() {
    return
  }

  @bests[title] = score
}

pub fn Progress.is_solved(self, title: Str) -> Bool {
  claim result == (@bests.get(title) is some(best) and best.matches == best.total)

  @bests.get(title) is some(best) and best.is_perfect()
}
