// How the tests of both files look at what a parser made of one.
import ./source { Mistake }

pub type Reading<T> = accepted(T) | refused(Mistake)

pub fn reading<T: Owned>(file: Str, parse: fn(Str) -> T fails Mistake) -> Reading<T> {
  parsed = parse(file) catch mistake { return :refused(mistake) }
  :accepted(parsed)
}

// Returns "accepted", or the mistake after its line's number, as in "3: this section has no steps".
pub fn Reading.summary(self) -> Text {
  :refused(mistake) = self else return "accepted"
  number = mistake.line_number else return mistake.message
  "{number}: {mistake.message}"
}
