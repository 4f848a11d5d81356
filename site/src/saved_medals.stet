// Keeps medals in the browser, with the hints that count against them. A browser has no lock on its
// storage, so nothing here is ever changed: each medal, and each count of hints, is a new key.
import json
import storage
import time { Date }
import widgets/toasts
import ./medals { Ledger, Win }
import ./today

// This also has whatever the browser refused to save.
pub var ledger = caught_up(Ledger())

live other_tabs = storage.watch("medals/", on.outside_change: catch_up())

fn catch_up() { @ledger = caught_up(@ledger) }

fn caught_up(take known: Ledger) -> Ledger {
  for key in Storage.keys(:local) {
    match key.split('/').list() {
      ["medals", name, "hints", count] =>
        known.note_hints(name, Size.of(count.to_int() else continue) else continue)
      ["medals", name, "win"] if not known.wins.has(name) =>
        known.keep_win(name, saved_win(key) else continue)
      else => {}
    }
  }

  known
}

// This is none if nothing that can be read is saved.
fn saved_win(key: Str) -> Win? { json.try_decode<Win>(try Storage.get(:local, key)) }

pub fn note_hints(name: Str, hints_taken: Size) {
  @ledger.note_hints(name, hints_taken)
  _ = save_hints(name)
}

pub fn note_showing(name: Str, slide_count: Size) {
  @ledger.note_showing(name, slide_count)
  if not save_hints(name) and not @ledger.wins.has(name) {
    toasts.show("This browser won't save your hints, so a reload would lose them.", kind: :warning)
  }
}

// Returns false if there's no room for the key, which is tried again at the try's next change.
fn save_hints(name: Str) -> Bool {
  count = @ledger.hints_on(name)
  count == 0 or Storage.set(:local, "medals/{name}/hints/{count}", "")
}

pub fn note_win(name: Str, slide_count: Size, won_on: Date) {
  // A tab that was frozen hasn't heard what the others did.
  catch_up()
  @ledger.note_win(name, slide_count, won_on)

  key = "medals/{name}/win"
  if saved_win(key) is not none { return }
  if not Storage.set(:local, key, json.encode(@ledger.wins[name])) {
    toasts.show("This browser won't save your medal, so a reload would lose it.", kind: :warning)
  }
}

pub fn note_win_today(name: Str, slide_count: Size) {
  today.catch_up()
  note_win(name, slide_count, today.date)
}
