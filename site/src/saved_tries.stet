// Keeps tries in the browser. Each has a key of its own, since a browser has no lock that would
// stop two tabs from overwriting a shared one, and so that one that's damaged costs no other.
import json
import widgets/toasts
import ./puzzle { Puzzle }
import ./sources { Source }
import ./tries { Try }

// A try that the browser refused, and the text that it should have replaced.
data Unsaved { latest: Try, in_place_of: Text? }

var unsaved = Map<Text, Unsaved>()

// All links share one key.
fn key_of(source: Source) -> Text { "try/{source.name() else "link"}" }

// This is none if nothing that can be read is saved.
pub fn load(source: Source) -> Try? {
  key = key_of(source)
  text = Storage.get(:local, key)

  // If the text has changed since, another tab has saved a later try.
  if @unsaved.get(key) is some(it) and it.in_place_of == text { return it.latest }
  json.try_decode<Try>(try text)
}

// The try that a puzzle opens with.
pub fn to_resume(source: Source, puzzle: Puzzle) -> Try { tries.resumed(puzzle, load(source)) }

// Whether this is a link, and not the one whose try is saved.
pub fn is_unsaved_link(source: Source) -> Bool {
  source is :link(shared) and not (load(source) is some(it) and it.is_on(shared))
}

pub fn save(source: Source, latest: Try) {
  key = key_of(source)
  if Storage.set(:local, key, json.encode(latest)) {
    _ = @unsaved.swap_remove(key)
    return
  }

  if @unsaved.is_empty() {
    toasts.show("This browser won't save your try, so a reload would lose it.", kind: :warning)
  }

  @unsaved[key] = Unsaved { latest, in_place_of: Storage.get(:local, key) }
}
