// The dialog in which the player picks a puzzle.
import ./calendar { Calendar }
import ./catalog { Level, levels, puzzles }
import ./field { Picture }
import ./medal_view { MedalBadge }
import ./navigation
import ./panel { Panel }
import ./puzzle { max_slides }
import ./saved_medals
import ./saved_scores
import ./session
import ./sources { Source }

pub view Gallery(on.close) {
  fn pick(source: Source) {
    navigation.open(source)
    on.close()
  }

  <Panel title="Puzzles" on.close={on.close()}>
    <div class="gallery">
      <div>
        for count in 1..=max_slides {
          <h3>"Made in {count.with_noun("slide", "slides")}"</h3>
          <div class="tiles">
            for index, level in levels key index {
              if level.recording.size != count { continue }
              <Tile index={index} level={level} on.pick={pick(:level(index))}/>
            }
          </div>
        }
      </div>
      <Calendar on.pick={pick(:day(value))}/>
    </div>
  </Panel>
}

view Tile(index: Int, level: Level, on.pick) {
  live standing = match saved_scores.progress.bests.get(level.name()) {
    some(best) if best.is_perfect() => "Solved"
    some(best) => "Best: {best.matches} of {best.total}"
    none => "Not tried"
  }

  <button
    class="plain tile"
    class.solved={saved_scores.progress.is_solved(level.name())}
    aria-current={session.source == :level(index)}
    on.click={on.pick()}
  >
    <span aria-hidden="true"><Picture puzzle={puzzles[index]}/></span>
    <strong>"{index + 1}. {level.title}"</strong>
    if saved_medals.ledger.medal_on(level.name()) is some(medal) {
      <small><MedalBadge medal={medal}/></small>
    } else {
      <small class="standing">{@standing}</small>
    }
  </button>
}
