// How a puzzle is written in a link, as in "rings-412-77". A code holds a table and some slides but
// never a picture, so no link can ask for a picture that can't be made.
import ./board { Board, Layout }
import ./puzzle { Puzzle, Recording }
import ./slide { Slide, max_aim }

const aim_count = 2 * max_aim + 1

// Each of the possible slides has a number, which doesn't give the answer away at a glance.
type SlideNumber = Int where 0 <= it < 2 * 2 * 12 * aim_count

pub fn encode(puzzle: Puzzle) -> Text {
  "{puzzle.board.layout.name}-{puzzle.recording.map(it => "{number_of(it)}").join("-")}"
}

pub fn decode(code: Str) -> Puzzle? {
  (name, some(numbers)) = code.cut('-') else return none
  var slides = List<Slide>()
  for digits in numbers.split('-') {
    slides.push(numbered(try SlideNumber.of(try digits.to_int())))
  }

  Puzzle.record(Board(try Layout.from_name(name)), try Recording.of(slides))
}

fn number_of(it: Slide) -> SlideNumber {
  // Links that have been sent rely on these very numbers.
  claim result
    == 48 * (it.aim + 10)
      + 4 * (it.gate - 1)
      + (if it.pace == :brisk { 2 } else { 0 })
      + (if it.spin == :counterclockwise { 1 } else { 0 })

  (((it.aim + max_aim) * 12 + it.gate - 1) * 2 + Int(it.pace)) * 2 + Int(it.spin)
}

fn numbered(number: SlideNumber) -> Slide {
  Slide {
    gate: number / 4 % 12 + 1,
    aim: number / 48 - max_aim,
    pace: if number / 2 % 2 == 0 { :gentle } else { :brisk },
    spin: if number % 2 == 0 { :clockwise } else { :counterclockwise },
  }
}

pub proof fn slide_survives_its_number(it: Slide) { claim numbered(number_of(it)) == it }
