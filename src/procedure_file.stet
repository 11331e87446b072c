// Reads a procedure file. README.md describes the language.
import unicode
import ./prize { Prize }
import ./procedure { Action, Instruction, Procedure, Section, Sizes, Step, Test, any_size }
import ./seeds { Seeds }
import ./source { Line, Mistake }

const tests: List<(Text, Test)> = [
  ("record among tied teams", :among_tied(:any_number)),
  ("record among tied teams, if all have met", :among_tied(:at_least_once)),
  ("record among tied teams, if all have met equally often", :among_tied(:equally_often)),
  ("record against all higher finishers", :higher_combined),
  ("record against each higher finisher", :walk(:higher_finishers, :one_by_one)),
  (
    "record against each higher finisher, taking ties together",
    :walk(:higher_finishers, :together),
  ),
  ("record against each other team", :walk(:other_teams, :one_by_one)),
  ("record against each other team, taking ties together", :walk(:other_teams, :together)),
]

fn parse_test(line: Line, wording: Str) -> Test {
  for (known, test) in tests {
    if wording.equals_no_case_ascii(known) { return test }
  }

  if wording.cut(' ') is (word, some(name)) and word.equals_no_case_ascii("ranking") {
    if name.has(':') { fail line.mistake("a ranking's name can't have a colon") }
    return :ranking(name)
  }

  choices = tests.map(((known, _)) => "\n  {known}").join("")
  fail line.mistake("\"{wording}\" isn't a test. The tests are:{choices}\n  ranking NAME")
}

// Reads "2 teams" or "3 or more teams".
fn parse_sizes(line: Line, phrase: Str) -> Sizes {
  if phrase.cut(' ') is (digits, some(rest)) and digits.to_int() is some(count) {
    if count < 2 { fail line.mistake("a tie has at least 2 teams") }
    if rest == "teams" { return :exactly(count) }
    if rest == "or more teams" { return :at_least(count) }
  }

  fail line.mistake("expected \"N teams\" or \"N or more teams\", but found \"{phrase}\"")
}

fn parse_heading(line: Line) -> Sizes {
  phrase = line.text.lower_ascii()
  sizes = phrase.strip_prefix("for ")?.strip_suffix(":")
    else fail line.mistake(`expected a heading, such as "for 2 teams:" or "for any tie:"`)
  if sizes == "any tie" { any_size } else { parse_sizes(line, sizes) }
}

fn parse_condition(line: Line, condition: Str) -> Sizes {
  if condition == "a team separates" { return any_size }
  sizes = condition.strip_suffix(" remain")
    else fail line.mistake(`expected "when a team separates," or "when N teams remain,"`)
  parse_sizes(line, sizes)
}

fn add_instruction(edit instructions: List<Instruction>, line: Line) {
  phrase = line.text.lower_ascii()
  (condition, wording) = phrase.trim_prefix("when ").cut(',')
  remaining = parse_condition(line, condition)
  action = Action.all.first_where(known => wording?.trim() == known.wording)
    else fail line.mistake(`expected a comma, and then "start over", "repeat this step" or "go on"`)

  if instructions.any(earlier => earlier.remaining.covers(remaining)) {
    fail line.mistake("this would never apply, because an instruction above it covers its case")
  }

  instructions.push(Instruction { remaining, action })
}

// Returns none unless the line is the step with this number.
fn step_wording(line: Line, number: Int) -> Str? { line.text.strip_prefix("{number}. ") }

// Reports name a step by its number, so the file's numbers have to be the same ones.
fn parse_step(line: Line, number: Int) -> Step {
  wording = step_wording(line, number)
    else fail line.mistake("expected a line that begins with \"{number}. \", \"when\" or \"for\"")
  Step { wording, test: parse_test(line, wording) }
}

fn begins_with(line: Line, word: Str) -> Bool { line.text.cut(' ').0.equals_no_case_ascii(word) }

// A tab or an em space has no fixed width, so a line is refused if its depth would depend on that.
fn is_indented_under(line: Line, step_line: Line) -> Bool {
  if step_line.indentation.starts_with(line.indentation) { return false }
  if line.indentation.starts_with(step_line.indentation) { return true }
  fail line.mistake("this line and its step are indented with different mixes of tabs and spaces")
}

// Any blank counts as a space, as it does in a working step.
fn is_switched_off_step(comment: Str) -> Bool {
  (_, unindented) = unicode.split_prefix_where(comment, character => character.is_space())
  (digits, rest) = unicode.split_prefix_where(unindented, character => character.is_digit())
  not digits.is_empty() and rest.char_list() is ['.', after, ..] and after.is_space()
}

// The nearest step above a line. An instruction is that step's if it's indented under the line
// that's held here, and otherwise it's the section's.
type StepAbove = no_step | working(Line) | switched_off(stand_in: Line)

// A switched-off step's own depth is unclear, since its "#" may have moved it. So the working step
// above stands in for it, or else step 1. A section that has no step 1 is refused for that.
fn StepAbove.after_switched_off(take self, step_one: Line?) -> StepAbove {
  match take self {
    :working(line) | :switched_off(line) => :switched_off(line)
    :no_step => if step_one is some(line) { :switched_off(line) } else { :no_step }
  }
}

fn give_to_owner(edit section: Section, instruction: Line, above: StepAbove) {
  match above {
    :working(step) if is_indented_under(instruction, step) =>
      add_instruction(edit section.steps[section.steps.size - 1].instructions, instruction)
    :switched_off(stand_in) if is_indented_under(instruction, stand_in) => fail instruction.mistake(
      "this instruction is under a step that's switched off: switch it off too, or move it"
    )
    else => add_instruction(edit section.instructions, instruction)
  }
}

fn parse_section(heading: Line, body: [Line]) -> Section {
  var section = Section { sizes: parse_heading(heading) }, above = StepAbove.no_step
  step_one = body.first_where(line => step_wording(line, 1) is not none)
  for line in body {
    if line.comments_above.any(comment => is_switched_off_step(comment)) {
      above = above.after_switched_off(step_one)
    }

    if is_prize(line) {
      fail line.mistake("a prize has to come before the first section")
    } else if begins_with(line, "when") {
      give_to_owner(edit section, line, above)
    } else {
      section.steps.push(parse_step(line, section.steps.size + 1))
      above = :working(line)
    }
  }

  if section.steps.is_empty() { fail heading.mistake("this section has no steps") }
  section
}

fn parse_seed(line: Line, written: Str) -> Int {
  if written.parse_digits(10) is some(seed) and seed >= 1 { return seed }
  fail line.mistake("expected a seed of 1 or more, but found \"{written}\"")
}

// Reads "seed 1" or "seeds 1-2".
fn parse_seeds(line: Line, phrase: Str) -> Seeds {
  if phrase.strip_prefix("seed ") is some(written) and not written.has('-') {
    seed = parse_seed(line, written)
    return Seeds { first: seed, last: seed }
  }

  if phrase.strip_prefix("seeds ")?.cut_last('-') is some((from, some(to))) {
    (first, last) = (parse_seed(line, from), parse_seed(line, to))
    if last <= first { fail line.mistake("a range of seeds has to rise") }
    return Seeds { first, last }
  }

  fail line.mistake("expected \"seed N\" or \"seeds N-M\", but found \"{phrase}\"")
}

// A prize whose name is missing may have no space before its colon.
fn is_prize(line: Line) -> Bool { begins_with(line, "prize") or begins_with(line, "prize:") }

fn add_prize(edit prizes: List<Prize>, line: Line) {
  (label, some(phrase)) = line.text.cut_last(':')
    else fail line.mistake(`expected a prize, such as "prize Bye: seeds 1-2"`)
  if label.has(':') { fail line.mistake("a prize's name can't have a colon") }
  name = label.trim().cut(' ').1 else fail line.mistake("a prize's name is missing")
  if prizes.any(earlier => unicode.name_key(earlier.name) == unicode.name_key(name)) {
    fail line.mistake("the prize {name} is given twice")
  }

  prizes.push(Prize { name, seeds: parse_seeds(line, phrase.trim().lower_ascii()) })
}

pub fn parse(file: Str) -> Procedure {
  lines = source.lines(file, hash_before_digit: :refused_after_text)
  var prizes = List<Prize>(), rest = lines[..]
  while rest.first() is some(line) and is_prize(line) {
    add_prize(edit prizes, line)
    rest = rest[1..]
  }

  if rest.is_empty() {
    exception = if prizes.is_empty() { "" } else { ", apart from its prizes" }
    fail Mistake { line_number: none, message: "the procedure is empty{exception}" }
  }

  var sections = List<Section>()
  while rest.first() is some(heading) {
    below = rest[1..]
    end = below.find_where(line => begins_with(line, "for")) else below.size
    section = parse_section(heading, below[..end])
    for earlier in sections {
      if earlier.sizes.covers(section.sizes) or section.sizes.covers(earlier.sizes) {
        fail heading.mistake("this overlaps the section for {earlier.sizes}")
      }
    }

    sections.push(section)
    rest = below[end..]
  }

  Procedure { sections, prizes }
}
