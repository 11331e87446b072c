import unicode
import ./procedure { Position }

test "a tie starts in the section for its size" {
  parsed = parse("""
    For 4 or more teams:
      1. Record among tied teams, if all have met
    for 2 teams:
      1. record among tied teams
    """)

  expect parsed.sections[0].steps[0].test == :among_tied(:at_least_once)
  expect parsed.start(2) == Position { section: 1, step: 0 }
  expect parsed.start(3) is none
  expect parsed.start(each(4, 9)) == Position { section: 0, step: 0 }
}

test "an indented instruction is its step's, and any other is the whole section's" {
  parsed = parse("""
    for any tie:
      1. record among tied teams
      2. record among tied teams
         when 3 teams remain, repeat this step
      when 3 or more teams remain, start over
    """)

  first = Position { section: 0, step: 0 }
  expect parsed.action_after(first, 2) == :go_on
  expect parsed.action_after(first, 3) == :start_over
  expect parsed.action_after(first.next(), 3) == :repeat_step
  expect parsed.action_after(first.next(), 4) == :start_over
}

fn refusal(rest: Str) -> Text {
  _ = parse("for 3 or more teams:\n  1. record among tied teams\n{rest}") catch mistake {
    return "{mistake.line_number else 0}: {mistake.message}"
  }

  "accepted"
}

test "a wrong step is refused" {
  expect refusal("2. ranking NET: Ash") == "3: a ranking's name can't have a colon"
  expect refusal("3. record among tied teams").starts_with(`3: expected a line that begins with "2`)
  expect refusal("2. height").starts_with("3: \"height\" isn't a test. The tests are:\n  record")
}

test "a wrong section is refused" {
  expect refusal("for 2 teams:") == "3: this section has no steps"
  expect refusal("for 1 teams:") == "3: a tie has at least 2 teams"
  expect refusal("for two teams:").starts_with(`3: expected "N teams"`)
  expect refusal("for {each("any tie", "4 teams", "5 or more teams")}:\n1. record among tied teams")
    == "3: this overlaps the section for 3 or more teams"
  expect parse("1. record among tied teams") fails Mistake { line_number: some(1), .. }
  expect parse("") fails Mistake { line_number: none, .. }
}

test "a wrong instruction is refused" {
  expect refusal("when it rains, go on").starts_with(`3: expected "when a team separates,"`)
  expect refusal("when a team separates{each("", ", stop")}").starts_with("3: expected a comma")
  expect refusal("when a team separates, go on\nwhen 2 teams remain, start over")
    .starts_with("4: this would never apply")
  expect refusal("\twhen a team separates, go on").contains("tabs and spaces")
}

test "a deeper line is refused too, if it doesn't begin with its step's indentation" {
  expect refusal("\t\t\twhen a team separates, go on").contains("tabs and spaces")
}

test "every word is read in any case" {
  section = parse("""
    FOR ANY TIE:
      1. RANKING Draw
         WHEN 2 TEAMS REMAIN, START OVER
      WHEN A TEAM SEPARATES, REPEAT THIS STEP
    """).sections[0]

  expect section.steps.map(step => step.test) == [:ranking("Draw")]
  expect section.steps[0].instructions
    == [Instruction { remaining: :exactly(2), action: :start_over }]
  expect section.instructions == [Instruction { remaining: :at_least(2), action: :repeat_step }]
}

// Says whose the instruction is, when it and its step are indented in these ways.
fn owner(step_indentation: Str, indentation: Str) -> Text {
  step = "{step_indentation}1. ranking Draw"
  parsed = parse("for any tie:\n{step}\n{indentation}when a team separates, go on") catch mistake {
    expect mistake.line_number == 3 and mistake.message.contains("tabs and spaces")
    return "refused"
  }

  if parsed.sections[0].instructions.is_empty() { "step" } else { "section" }
}

const one_column = " \u{a0}"

// The tab, and all of Unicode's spaces.
fn blanks() -> List<Char> {
  List
    .filled_by(0x10000, code => u32(code))
    .filter_map(code => Char.of(code))
    .filter(character => character == '\t' or unicode.category(character) is :space_separator)
}

test "an instruction is its step's just when it's deeper, whatever blank indents the file" {
  for blank in blanks() {
    for step_depth in 0..3 {
      for depth in 0..3 {
        expect owner("{blank}".repeat(step_depth), "{blank}".repeat(depth))
          == if depth > step_depth { "step" } else { "section" }
      }
    }
  }
}

test "two kinds of blank can be mixed only if both are one column wide" {
  all = blanks()
  for one in all {
    for other in all.filter(blank => blank != one) {
      is_clear = one_column.contains("{one}") and one_column.contains("{other}")
      expect owner("{one}", "{other}{one}") == if is_clear { "step" } else { "refused" }
      expect owner("{one}{other}", "{other}{one}") == if is_clear { "section" } else { "refused" }
    }
  }
}

const one_section = "for any tie:\n  1. record among tied teams\n"

test "prizes keep their order, and may overlap or run past the last seed" {
  parsed = parse("""
    PRIZE Bye: Seeds 1-2
      prize  Top   seed :seed 1 # at home
    prize for the rest, 3-99: seeds 3-99
    {one_section}
    """)

  expect parsed.sections == parse(one_section).sections
  expect parsed.prizes == [
    Prize { name: "Bye", seeds: Seeds { first: 1, last: 2 } },
    Prize { name: "Top seed", seeds: Seeds { first: 1, last: 1 } },
    Prize { name: "for the rest, 3-99", seeds: Seeds { first: 3, last: 99 } },
  ]
}

fn prize_refusal(line: Str) -> Text {
  _ = parse("prize Été: seed 1\n{line}\n{one_section}") catch mistake {
    expect mistake.line_number == 2
    return mistake.message
  }

  "accepted"
}

test "a prize's name can't be missing, have a colon or be repeated" {
  expect prize_refusal(each("prize: seed 2", "prize : seed 2")) == "a prize's name is missing"
  expect prize_refusal(each("prize A: B: seed 2", "prize: B: seed 2", "prize A:: seed 2"))
    == "a prize's name can't have a colon"
  expect prize_refusal("prize éTÉ: seed 2") == "the prize éTÉ is given twice"
  expect prize_refusal(each("prize", "prize seed 2")).starts_with("expected a prize, such as")
}

test "a prize's seeds begin at 1 or later, and a range rises" {
  for first in -2..=3 {
    expect (prize_refusal("prize A: seed {first}") == "accepted") == (first >= 1)
    for last in -2..=3 {
      expect (prize_refusal("prize A: seeds {first}-{last}") == "accepted") == (1 <= first < last)
    }
  }

  expect prize_refusal("prize A: seeds 0-2") == `expected a seed of 1 or more, but found "0"`
  expect prize_refusal("prize A: seeds 2-2") == "a range of seeds has to rise"
}

test "a prize's seeds have to be written in one of the two ways" {
  phrase = each("", "1", "seed", "seed 1-2", "seeds 1", "seeds 1-", "seeds 1-2-3", "seeds 1, 2")
  expect prize_refusal("prize A: {phrase}").starts_with("expected ")
  expect prize_refusal("prize A: seeds 1-{"9".repeat(20)}").starts_with("expected a seed")
}

test "prizes have to be followed by the sections" {
  expect refusal("prize Bye: seed 1") == "3: a prize has to come before the first section"
  expect parse("prize Bye: seed 1") fails Mistake {
    line_number: none,
    message: "the procedure is empty, apart from its prizes",
  }
}
