// What the procedure file and the results file have in common: lines, comments and errors.
import unicode

const no_break_space = "\u{a0}"

pub data Mistake { line_number: Int?, message: Text }

// A line without its comment, and with one space between words.
pub data Line {
  number: Int,
  indentation: Text,
  text: Text,
  // The lines just above this one that are only comments, each without its "#".
  comments_above: List<Text> = [],
}

pub fn Line.mistake(self, message: Str) -> Mistake { Mistake { line_number: @number, message } }

// Where a line's first "#" is refused, if it comes directly before a digit. At the start of a line,
// it could be a poll rank that hides a game, but it's also how a step is switched off.
pub type HashBeforeDigit = always_refused | refused_after_text

fn read_line(number: Int, content: Str, comment: Str?, hash_before_digit: HashBeforeDigit) -> Line {
  (blanks, _) = unicode.split_prefix_where(content, character => character.is_space())
  line = Line {
    number,
    indentation: blanks.replace(no_break_space, " "),
    text: unicode.words(content).join(" "),
  }

  is_allowed = line.text.is_empty() and hash_before_digit is :refused_after_text
  if comment?.get(0) is some('0'..='9') and not is_allowed {
    fail line.mistake(
      `a "#" before a digit is unclear: remove it, or put a space after it to begin a comment`
    )
  }

  // Names from the files are printed, so they mustn't be able to control the terminal.
  if line.text.char_list().any(character => character.is_unsafe_to_print()) {
    fail line.mistake("this line has a control character")
  }

  line
}

// Text that's pasted from a document can hold these. They end a line, but editors don't count them.
fn is_unnumbered_break(character: Char) -> Bool {
  character is '\u{b}' | '\u{c}' | '\u{85}' | '\u{2028}' | '\u{2029}'
}

// Returns the lines that say something.
pub fn lines(file: Str, hash_before_digit: HashBeforeDigit) -> List<Line> {
  var found = List<Line>(), comments = List<Text>()
  for index, numbered in file.replace("\r\n", "\n").replace("\r", "\n").lines() {
    for written in unicode.split_where(numbered, is_unnumbered_break) {
      (content, comment) = written.cut('#')
      line = read_line(index + 1, content, comment, hash_before_digit)
      if not line.text.is_empty() {
        found.push(Line { ..line, comments_above: replace(edit comments, []) })
      } else if comment is some(text) {
        comments.push(text)
      }
    }
  }

  found
}

test "comments are set apart, and blank lines and extra spaces are dropped" {
  expect lines("\u{feff}# title\r\n\r\n \tAsh \t beat\u{a0}Elm # at home\r\n", :refused_after_text)
    == [Line { number: 3, indentation: " \t", text: "Ash beat Elm", comments_above: [" title"] }]
}

expect lines("fine\nAsh\u{1b}[2J", :refused_after_text) fails Mistake { line_number: some(2), .. }
