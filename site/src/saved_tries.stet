// Keeps tries in the browser. Each has a key of its own, since a browser has no lock that would
// stop two tabs from overwriting a shared one, and so that one that's damaged costs no other.
import json
import widgets/toasts
import ./tries { Try }

// A try that the browser refused, and the text that it should have replaced.
data Unsaved { latest: Try, in_place_of: Text? }

var unsaved = Map<Text, Unsaved>()

fn key_of(name: Str) -> Text { "try/{name}" }

// This is none if nothing that can be read is saved.
pub fn load(name: Str) -> Try? {
  text = Storage.get(:local, key_of(name))

  // If the text has changed since, another tab has saved a later try.
  if @unsaved.get(name) is some(it) and it.in_place_of == text { return it.latest }
  json.try_decode<Try>(try text)
}

pub fn save(name: Str, latest: Try) {
  if Storage.set(:local, key_of(name), json.encode(latest)) {
    _ = @unsaved.swap_remove(name)
    return
  }

  if @unsaved.is_empty() {
    toasts.show("This browser won't save your try, so a reload would lose it.", kind: :warning)
  }

  @unsaved[name] = Unsaved { latest, in_place_of: Storage.get(:local, key_of(name)) }
}
