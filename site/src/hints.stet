// The order of the hints. They give away each recorded slide's gate in turn, which tells the order
// of the slides, and then each slide in full.

pub type Hint = gate | whole_slide

// How much the hints taken give away of one recorded slide.
pub fn hint_on(index: Size, slide_count: Size, hints_taken: Size) -> Hint? {
  if index >= slide_count or hints_taken <= index { return none }
  if hints_taken > slide_count + index { :whole_slide } else { :gate }
}

// How many hints a puzzle has.
pub fn count(slide_count: Size) -> Size { 2 * slide_count }

pub fn give_a_whole_slide(slide_count: Size, hints_taken: Size) -> Bool {
  hints_taken > slide_count
}

// The index of the slide that the newest hint is about.
pub fn newest_index(slide_count: Size, hints_taken: Size) -> Size? {
  if hints_taken == 0 { return none }
  (hints_taken - 1) % slide_count
}

test "each hint tells more of just the slide that it's said to be about, and the last tells all" {
  slide_count: Size = each(1..=3)
  for index in 0..slide_count {
    for taken in 1..=count(slide_count) {
      is_news = hint_on(index, slide_count, taken) != hint_on(index, slide_count, taken - 1)
      expect is_news == (newest_index(slide_count, taken) == index)
    }

    expect hint_on(index, slide_count, count(slide_count)) == :whole_slide
  }
}
