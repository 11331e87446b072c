import random
import unicode
import ./procedure { Position }
import ./readings { reading }
import ./samples { head_to_head, under_switched_off_step }
import ./worlds { random_world }

test "a tie starts in the section for its size" {
  parsed = parse("""
    For 4 or more teams:
      1. Record among tied teams, if all have met
    for 2 teams:
      1. record among tied teams
    """)

  expect parsed.sections[0].steps[0].test == :among_tied(:at_least_once)
  expect parsed.start(2) == Position { section: 1, step: 0 }
  expect parsed.start(3) is none
  expect parsed.start(each(4, 9)) == Position { section: 0, step: 0 }
}

test "an indented instruction is its step's, and any other is the whole section's" {
  parsed = parse("""
    for any tie:
      1. record among tied teams
      2. record among tied teams
         when 3 teams remain, repeat this step
      when 3 or more teams remain, start over
    """)

  first = Position { section: 0, step: 0 }
  expect parsed.action_after(first, 2) == :go_on
  expect parsed.action_after(first, 3) == :start_over
  expect parsed.action_after(first.next(), 3) == :repeat_step
  expect parsed.action_after(first.next(), 4) == :start_over
}

fn summary_of(file: Str) -> Text { reading(file, parse).summary() }

fn after_step(rest: Str) -> Text {
  summary_of("for 3 or more teams:\n  1. record among tied teams\n{rest}")
}

test "a wrong step is refused" {
  expect after_step("2. ranking NET: Ash") == "3: a ranking's name can't have a colon"
  expect after_step("3. record among tied teams")
    .starts_with(`3: expected a line that begins with "2`)
  expect after_step("2. height").starts_with("3: \"height\" isn't a test. The tests are:\n  record")
}

test "a wrong section is refused" {
  expect after_step("for 2 teams:") == "3: this section has no steps"
  expect after_step("for 1 teams:") == "3: a tie has at least 2 teams"
  expect after_step("for two teams:").starts_with(`3: expected "N teams"`)
  expect after_step(
    "for {each("any tie", "4 teams", "5 or more teams")}:\n1. record among tied teams"
  ) == "3: this overlaps the section for 3 or more teams"
  expect parse("1. record among tied teams") fails Mistake { line_number: some(1), .. }
  expect parse("") fails Mistake { line_number: none, .. }
}

test "a wrong instruction is refused" {
  expect after_step("when it rains, go on").starts_with(`3: expected "when a team separates,"`)
  expect after_step("when a team separates{each("", ", stop")}").starts_with("3: expected a comma")
  expect after_step("when a team separates, go on\nwhen 2 teams remain, start over")
    .starts_with("4: this would never apply")
  expect after_step("\twhen a team separates, go on").contains("tabs and spaces")
}

test "a deeper line is refused too, if it doesn't begin with its step's indentation" {
  expect after_step("\t\t\twhen a team separates, go on").contains("tabs and spaces")
}

test "every word is read in any case" {
  section = parse("""
    FOR ANY TIE:
      1. RANKING Draw
         WHEN 2 TEAMS REMAIN, START OVER
      WHEN A TEAM SEPARATES, REPEAT THIS STEP
    """).sections[0]

  expect section.steps.map(step => step.test) == [:ranking("Draw")]
  expect section.steps[0].instructions
    == [Instruction { remaining: :exactly(2), action: :start_over }]
  expect section.instructions == [Instruction { remaining: :at_least(2), action: :repeat_step }]
}

// Says whose the instruction is, when it and its step are indented in these ways.
fn owner(step_indentation: Str, indentation: Str) -> Text {
  step = "{step_indentation}1. ranking Draw"
  parsed = parse("for any tie:\n{step}\n{indentation}when a team separates, go on") catch mistake {
    expect mistake.line_number == 3 and mistake.message.contains("tabs and spaces")
    return "refused"
  }

  if parsed.sections[0].instructions.is_empty() { "step" } else { "section" }
}

const one_column = " \u{a0}"

// The tab, and all of Unicode's spaces.
fn blanks() -> List<Char> {
  List
    .filled_by(0x10000, code => u32(code))
    .filter_map(code => Char.of(code))
    .filter(character => character == '\t' or unicode.category(character) is :space_separator)
}

test "an instruction is its step's just when it's deeper, whatever blank indents the file" {
  for blank in blanks() {
    for step_depth in 0..3 {
      for depth in 0..3 {
        expect owner("{blank}".repeat(step_depth), "{blank}".repeat(depth))
          == if depth > step_depth { "step" } else { "section" }
      }
    }
  }
}

test "two kinds of blank can be mixed only if both are one column wide" {
  all = blanks()
  for one in all {
    for other in all.filter(blank => blank != one) {
      is_clear = one_column.contains("{one}") and one_column.contains("{other}")
      expect owner("{one}", "{other}{one}") == if is_clear { "step" } else { "refused" }
      expect owner("{one}{other}", "{other}{one}") == if is_clear { "section" } else { "refused" }
    }
  }
}

// Puts the "#" anywhere in the line's indentation, or at either end of it.
fn switched_off(line: Str, edit rng: random.Rng) -> Text {
  at = rng.below(line.size - line.trim_start().size + 1)
  "{line[..at]}#{line[at..]}"
}

fn indented_by(blank: Char, lines: [Text]) -> Text {
  lines
    .map(line => {
      (margin, rest) = unicode.split_prefix_where(line, character => character is ' ' | '#')
      margin.replace(" ", "{blank}") + rest
    })
    .join("\n")
}

// Each place where another step could have been gets one that's switched off.
test "a switched-off step's instruction never goes to another step or the section" (start: u32) {
  var rng = random.new(start)
  written = random_world(edit rng).procedure_text(edit rng)
  lines = written.split('\n').map(line => "{line}")
  blank = [' ', '\t', '\u{a0}', '\u{2003}'][rng.below(4)]
  instruction = "    when a team separates, start over"
  for at in 1..lines.size {
    if lines[at].starts_with("    when") { continue }
    step =
      switched_off("  {1 + rng.below(12)}.{[" ", "\t", "\u{a0}"][rng.below(3)]}ranking R", edit rng)
    above = lines[..at] + [step] + List.filled(rng.below(2), "# a note")

    both_off = above + [switched_off(instruction, edit rng)] + lines[at..]
    expect parse(indented_by(blank, both_off)) == parse(written)

    left_on = above + [instruction] + lines[at..]
    expect summary_of(indented_by(blank, left_on)) == "{above.size + 1}: {under_switched_off_step}"
  }
}

test "under a switched-off step, depth goes by the working step above, or else by step 1" {
  (first, second, off, depth) = (each(0..3), each(0..3), each(0..3), each(0..4))
  one = "{" ".repeat(first)}1. ranking A\n"
  two = "{" ".repeat(second)}2. ranking B\n"
  (above, below, step_depth) =
    each(("", one + two, first), (one, two, first), (one + two, "", second))
  step = "{" ".repeat(off)}#3. ranking C\n"
  instruction = "{" ".repeat(depth)}when a team separates, go on\n"
  file = "for any tie:\n{above}{step}{instruction}{below}"
  if depth > step_depth {
    expect summary_of(file) == "{3 + above.count("\n")}: {under_switched_off_step}"
  } else {
    expect parse(file) == parse("for any tie:\n{instruction}{one}{two}")
  }
}

test "only a comment that begins as a step does is a switched-off step" {
  instruction = "    when a team separates, go on"
  for comment in ["#2. x", "\t# \t 20. x", "#0. ", "#2. # x", "#{"9".repeat(30)}. x"] {
    expect after_step("{comment}\n{instruction}") == "4: {under_switched_off_step}"
  }

  for comment in [
    "#", "#2", "#2.", "#2.x", "# 4.2 x", "#2 . x", "#. x", "#-2. x", "##2. x", "# a 2. x",
  ] {
    expect after_step("{comment}\n{instruction}") == "accepted"
  }

  expect after_step("  2. ranking Draw # 3. x\n{instruction}") == "accepted"
}

test "a switched-off step reaches to the next step or section, and no further" {
  instruction = "    when a team separates, go on"
  expect after_step("#2. x\n  when 2 teams remain, go on\n\n{instruction}")
    == "6: {under_switched_off_step}"
  expect after_step("#2. x\n  2. ranking Draw\n{instruction}") == "accepted"
  expect after_step("#2. x\nfor 2 teams:\n{instruction}\n  1. ranking Draw") == "accepted"
  expect after_step("for 2 teams:\n#1. x\n{instruction}") == "3: this section has no steps"
  expect after_step("#2. x\n  3. ranking Draw")
    .starts_with(`4: expected a line that begins with "2`)
  expect after_step("for 2 teams:\n#1. x\n\twhen a team separates, go on\n  1. ranking Draw")
    .contains("tabs and spaces")
}

test "below a switched-off first step, depth goes by the step that's numbered 1, if any is" {
  opening = "for any tie:\n  #1. x\n    when a team separates, go on\n  2. ranking A\n"
  expect summary_of(opening).starts_with(`4: expected a line that begins with "1. "`)
  expect summary_of("{opening}  1. ranking B") == "3: {under_switched_off_step}"
}

test "a switched-off section's own instruction goes to the section above, if it's left on" {
  instruction = "  when a team separates, start over"
  expect parse("{head_to_head}#for 2 teams:\n#  1. ranking Draw\n{instruction}")
    == parse("{head_to_head}{instruction}")
}

test "prizes keep their order, and may overlap or run past the last seed" {
  parsed = parse("""
    PRIZE Bye: Seeds 1-2
      prize  Top   seed :seed 1 # at home
    prize for the rest, 3-99: seeds 3-99
    {head_to_head}
    """)

  expect parsed.sections == parse(head_to_head).sections
  expect parsed.prizes == [
    Prize { name: "Bye", seeds: Seeds { first: 1, last: 2 } },
    Prize { name: "Top seed", seeds: Seeds { first: 1, last: 1 } },
    Prize { name: "for the rest, 3-99", seeds: Seeds { first: 3, last: 99 } },
  ]
}

fn after_prize(line: Str) -> Text { summary_of("prize Été: seed 1\n{line}\n{head_to_head}") }

test "a prize's name can't be missing, have a colon or be repeated" {
  expect after_prize(each("prize: seed 2", "prize : seed 2")) == "2: a prize's name is missing"
  expect after_prize(each("prize A: B: seed 2", "prize: B: seed 2", "prize A:: seed 2"))
    == "2: a prize's name can't have a colon"
  expect after_prize("prize éTÉ: seed 2") == "2: the prize éTÉ is given twice"
  expect after_prize(each("prize", "prize seed 2")).starts_with("2: expected a prize, such as")
}

test "a prize's seeds begin at 1 or later, and a range rises" {
  for first in -2..=3 {
    single = after_prize("prize A: seed {first}")
    expect single.starts_with(if first >= 1 { "accepted" } else { "2: " })
    for last in -2..=3 {
      range = after_prize("prize A: seeds {first}-{last}")
      expect range.starts_with(if 1 <= first < last { "accepted" } else { "2: " })
    }
  }

  expect after_prize("prize A: seeds 0-2") == `2: expected a seed of 1 or more, but found "0"`
  expect after_prize("prize A: seeds 2-2") == "2: a range of seeds has to rise"
}

test "a prize's seeds have to be written in one of the two ways" {
  phrase = each("", "1", "seed", "seed 1-2", "seeds 1", "seeds 1-", "seeds 1-2-3", "seeds 1, 2")
  expect after_prize("prize A: {phrase}").starts_with("2: expected ")
  expect after_prize("prize A: seeds 1-{"9".repeat(20)}").starts_with("2: expected a seed")
}

test "prizes have to be followed by the sections" {
  expect after_step("prize Bye: seed 1") == "3: a prize has to come before the first section"
  expect parse("prize Bye: seed 1") fails Mistake {
    line_number: none,
    message: "the procedure is empty, apart from its prizes",
  }
}
