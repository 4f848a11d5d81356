// The player's best score on each level, by the level's title.
import json { Json }
import ./compass { Score }

pub data Progress { bests: Map<Text, Score> = Map() }
pub Progress is Json

pub fn Progress.note(edit self, title: Str, score: Score) {
  claim @bests.get(title) is some(best) and best.matches >= score.matches
  claim @bests.get(title) == score or @bests.get(title) == old @bests.get(title)

  // A worse try never costs anyone a score that they've earned, on this level or another.
  claim every level, earned in old @bests {
    @bests.get(level) is some(best) and best.matches >= earned.matches
  }

  // No other level gains a score, or has its score changed.
  claim every level: Text { level == title or @bests.get(level) == old @bests.get(level) }

  // A level is solved by a win, by nothing else, and for good.
  claim @is_solved(title) == (old @is_solved(title) or score.matches == score.total)

  if @bests.get(title) is some(best) and best.matches >= score.matches { return }
  @bests[title] = score
}

pub fn Progress.is_solved(self, title: Str) -> Bool {
  claim result == (@bests.get(title) is some(best) and best.matches == best.total)

  @bests.get(title) is some(best) and best.is_perfect()
}
