// What ticking an episode's box does to the run that a reader is picking.

pub data Span { first: Int, last: Int }

pub fn Span.has(self, number: Int) -> Bool { @first <= number <= @last }

// Narrows a span so that it begins and ends with a locked episode, or to none if it has none.
pub fn Span.narrowed_to(self, locked: [Int]) -> Span? {
  inside = locked.filter(number => @has(number))
  Span { first: try inside.min(), last: try inside.max() }
}

// A run has no gaps. So a tick stretches it, and clearing one in the middle cuts off the rest.
pub fn toggled(picked: Span?, number: Int) -> Span {
  span = picked else return Span { first: number, last: number }
  if not span.has(number) {
    return Span { first: min(span.first, number), last: max(span.last, number) }
  }

  if number == span.first {
    Span { ..span, first: number + 1 }
  } else {
    Span { ..span, last: number - 1 }
  }
}

test "ticks stretch and shrink a run" {
  locked = [1, 3, 4, 6]
  var picked: Span? = none
  for (number, expected) in [(4, "4-4"), (1, "1-4"), (6, "1-6"), (1, "3-6"), (4, "3-3"), (3, "")] {
    picked = toggled(picked, number).narrowed_to(locked)
    expect (picked.map(span => "{span.first}-{span.last}") else "") == expected
  }
}
