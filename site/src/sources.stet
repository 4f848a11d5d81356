// Where the game on the table came from.
import time { Date }
import ./board { Layout }
import ./catalog { levels }
import ./days
import ./puzzle { Puzzle }

pub type Source = level(Int) | day(Date) | link(Puzzle) | free(Layout)

// What its try, best score and medal are saved under. Links and free play have no name, and earn
// neither a score nor a medal.
pub fn Source.name(self) -> Text? {
  match self {
    :level(index) => levels[index].name()
    :day(day) => days.name_of(day)
    :link(_) | :free(_) => none
  }
}

pub fn Source.has_address(self) -> Bool { self is :link(_) | :day(_) }
