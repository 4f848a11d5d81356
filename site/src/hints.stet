// How much the hints give away of one recorded slide.

pub type Hint = gate | whole_slide

// They give away each slide's gate, which tells the order, before they give away any slide in full.
pub fn hint_on(index: Size, slide_count: Size, hints_taken: Size) -> Hint? {
  if index >= slide_count or hints_taken <= index { return none }
  if hints_taken > slide_count + index { :whole_slide } else { :gate }
}
