// Checks every line of a printed report against the model. This shares no code with the program.
import ./model { Standings, Visit, against, meetings, wins }
import ./worlds { Kind, Span, World }

// The printed lines, and how many of them have been checked.
pub type Page { lines: List<Text>, checked: Size = 0 }

pub fn Page.new(printed: Str) -> Page { Page { lines: printed.split('\n').map(line => "{line}") } }

fn Page.next_line(edit self) -> Text {
  expect @checked < @lines.size
  @checked += 1
  @lines[@checked - 1]
}

pub fn Page.expect_line(edit self, expected: Str) { expect @next_line() == expected }

// Columns are at least two spaces apart. The fixed cases in end_to_end/ check how they line up.
fn Page.expect_row(edit self, cells: [Text]) {
  line = @next_line()
  expect line.split_text("  ").map(cell => "{cell.trim()}").filter(cell => cell != "") == cells
}

pub fn Page.expect_end(self) { expect @lines[@checked..] == [""] }

fn alphabetical(world: World, teams: [Int]) -> List<Int> {
  teams.sorted_by(team => world.names[team].lower_ascii())
}

fn in_words(items: [Text]) -> Text {
  var text = ""
  for index, item in items {
    if index > 0 {
      text.add(if index == items.size - 1 { " and " } else { ", " })
    }

    text.add(item)
  }

  text
}

fn named(world: World, teams: [Int]) -> Text {
  in_words(alphabetical(world, teams).map(team => world.names[team]))
}

fn seed_span(first: Int, count: Int) -> Text {
  if count > 1 { "{first}-{first + count - 1}" } else { "{first}" }
}

fn span_of(seeds: [Int]) -> Text {
  if seeds.is_empty() { "-" } else { seed_span(seeds[0], seeds.size) }
}

fn won_lost(world: World, team: Int, others: [Int]) -> Text {
  "{wins(world, [team], others)}-{wins(world, others, [team])}"
}

// Finds the smallest denominator by trying each.
fn share(world: World, team: Int, others: [Int]) -> Text {
  won = wins(world, [team], others)
  games = max(meetings(world, team, others), 1)
  var denominator = 1
  while won * denominator % games != 0 { denominator += 1 }
  if denominator == 1 { "{won / games}" } else { "{won * denominator / games}/{denominator}" }
}

fn records(world: World, tied: [Int], others: [Int]) -> Text {
  idle = tied.filter(team => meetings(world, team, others) == 0)
  entries = alphabetical(world, tied).map(team => {
    if idle.has(team) { return "{world.names[team]} no games" }
    "{world.names[team]} {won_lost(world, team, others)} ({share(world, team, others)})"
  })

  "{entries.join(", ")}{if idle.is_empty() { "" } else { ", so they can't be compared" }}."
}

fn records_against(world: World, tied: [Int], others: [Int]) -> Text {
  "Against {named(world, others)}: {records(world, tied, others)}"
}

// Returns none if the step applies. Of the pairs that haven't met, it names the first.
fn excuse(world: World, kind: Kind, tied: [Int]) -> Text? {
  if kind is :among { return none }
  for team in alphabetical(world, tied) {
    for other in alphabetical(world, tied) {
      if other != team and meetings(world, team, [other]) == 0 {
        return "It doesn't apply: {named(world, [team, other])} haven't met."
      }
    }
  }

  if kind is :among_all_met or Set.of(model.series_lengths(world, tied)).size == 1 { return none }
  "It doesn't apply: some of these teams have met more often than others."
}

// All the teams at each position are shown, down to the first where one separates the tie.
fn walk_evidence(world: World, visit: Visit, others: [Int]) -> List<Text> {
  var lines = List<Text>()
  by_position = others.group_by(team => visit.positions[team])
  for position in by_position.keys().sorted() {
    level = alphabetical(world, by_position[position])
    for team in level { lines.push(records_against(world, visit.tied, [team])) }
    if level.all(team => against(world, visit.tied, [team]).sum() == 0) { continue }
    if level.size > 1 and visit.answer is :decided(_) {
      lines.push("The answer is the same in any order of {named(world, level)}.")
    }

    break
  }

  lines
}

fn tier_evidence(world: World, kind: Kind, visit: Visit) -> List<Text> {
  var lines = List<Text>()
  for tier in model.tiers(world, kind, visit.tied, visit.positions) {
    lines.push(records_against(world, visit.tied, tier))
    if against(world, visit.tied, tier).sum() > 0 { break }
  }

  lines
}

fn rank_evidence(world: World, order: [Int], tied: [Int]) -> Text {
  var entries = Map<Int, Text>()
  for index, team in order { entries[team] = "{world.names[team]} is No. {index + 1}" }
  "{alphabetical(world, tied).map(team => entries[team]).join(", ")}."
}

fn evidence(world: World, kind: Kind, visit: Visit) -> List<Text> {
  others = model.opponents(kind, visit.tied, visit.positions)
  match kind {
    :among | :among_all_met | :among_evenly => [
      excuse(world, kind, visit.tied) else records(world, visit.tied, visit.tied),
    ]
    :draw | :rating if visit.answer is :unranked => []
    :draw | :rating => [rank_evidence(world, world.rankings[kind], visit.tied)]
    _ if others.is_empty() => ["There are no such teams."]
    :all_higher => [records_against(world, visit.tied, others)]
    :each_higher | :each_other => walk_evidence(world, visit, others)
    :each_higher_tier | :each_other_tier => tier_evidence(world, kind, visit)
  }
}

fn took_series(world: World, team: Int, other: Int) -> Bool {
  wins(world, [team], [other]) > wins(world, [other], [team])
}

// Drops each team that took no series from the rest. Only a circle keeps any from being dropped.
fn has_circle_of_wins(world: World, teams: [Int]) -> Bool {
  winners = teams.filter(team => teams.any(other => took_series(world, team, other)))
  if winners.size == teams.size { not teams.is_empty() } else { has_circle_of_wins(world, winners) }
}

// A tie may hold several circles, and any true one may be the one that's shown.
fn Page.expect_circle_of_wins(edit self, world: World, tied: [Int]) {
  line = @next_line()
  chain = line.trim_prefix("    Nobody separates. The results are circular: ").trim_suffix(".")
  expect line == "    Nobody separates. The results are circular: {chain}."
  teams = chain.split_text(" over ").map(name => world.names.find_where(own => own == name) else -1)
  expect teams.all(team => tied.has(team))
  expect teams.size > 3 and teams.first() == teams.last() and Set.of(teams).size == teams.size - 1
  for index in 1..teams.size { expect took_series(world, teams[index - 1], teams[index]) }
}

// The teams that a step moved down by this many positions.
fn dropped_by(visit: Visit, drops: [Int], drop: Int) -> List<Int> {
  worlds.numbers(drops.size).filter(index => drops[index] == drop).map(index => visit.tied[index])
}

fn verdict(world: World, kind: Kind, visit: Visit) -> Text {
  match visit.answer {
    :decided(drops) if drops.sum() == 0 => "Nobody separates."
    :decided(drops) => {
      var after = copy visit.positions
      for index, team in visit.tied { after[team] += drops[index] }
      clauses = Set.of(drops).keys().sorted().map(drop => {
        teams = dropped_by(visit, drops, drop)
        verb = if teams.size > 1 { "stay tied for" } else { "takes" }
        match model.given_seeds(world, after, after[teams[0]], teams) {
          [] => "{named(world, teams)} {verb} no seed"
          [seed] => "{named(world, teams)} {verb} seed {seed}"
          [first, .., last] => "{named(world, teams)} {verb} seeds {first}-{last}"
        }
      })

      "{clauses.join("; ")}."
    }
    :depends_on(teams) => "The answer depends on the order of {named(world, teams)}."
    :unranked => {
      missing = visit.tied.filter(team => world.rankings.get(kind)?.find(team) is none)
      "The results have no \"{kind.wording}:\" line with {named(world, missing)}."
    }
  }
}

fn step_title(world: World, visit: Visit) -> Text {
  "Step {visit.step + 1} for {world.chapters[visit.section].span.phrase("any tie")}"
}

fn Page.expect_visit(edit self, world: World, visit: Visit, team: Int) {
  kind = world.chapters[visit.section].rules[visit.step].kind
  @expect_line("  {step_title(world, visit)}: {kind.wording}")
  for line in evidence(world, kind, visit) { @expect_line("    {line}") }

  is_among =
    kind is :among | :among_all_met | :among_evenly and excuse(world, kind, visit.tied) is none
  conclusion = verdict(world, kind, visit)
  if is_among and conclusion == "Nobody separates." and has_circle_of_wins(world, visit.tied) {
    @expect_circle_of_wins(world, visit.tied)
  } else {
    @expect_line("    {conclusion}")
  }

  if visit.action is some(action) and visit.answer is :decided(drops) {
    own = drops[visit.tied.find(team) else panic("a team only visits its own ties")]
    @expect_line("    {named(world, dropped_by(visit, drops, own))} {action}.")
  }
}

fn why_open(world: World, standings: Standings, tied: [Int]) -> Text {
  if standings.circle(tied[0]) is some(others) {
    needed = (others + [tied]).map(teams => "needs that of {named(world, teams)}")
    return "CIRCULAR TEST: the order of {named(world, tied)} {needed.join(", which ")}."
  }

  reason = match standings.visits[tied[0]].last()?.answer {
    some(:depends_on(teams)) => "it waits on the tie of {named(world, teams)}, which stays open"
    some(:unranked) => "it waits for that ranking"
    _ if standings.next[tied[0]] is none => "the procedure has no section for {tied.size} teams"
    else => "the procedure has no more steps"
  }

  "UNBROKEN TIE: {reason}."
}

// The account is that of `subjects`, who are some or all of the teams in one place.
fn Page.expect_account(edit self, world: World, standings: Standings, subjects: [Int]) {
  team = subjects[0]
  tied = standings.holders(standings.positions[team])
  holders = subjects.map(own => "{world.names[own]} ({won_lost(world, own, world.teams())})")
  title = match standings.seeds(world, team) {
    [] => "Ineligible"
    [seed] => "Seed {seed}"
    [first, .., last] => "Seeds {first}-{last}"
  }

  @expect_line("{title}: {in_words(holders)}")

  percentage = share(world, team, world.teams())
  level = world.teams().filter(other => share(world, other, world.teams()) == percentage)
  subject = if level.size > 1 { "{named(world, level)} share" } else { "No other team has" }
  @expect_line("  {subject} a conference percentage of {percentage}.")

  for visit in standings.visits[team] { @expect_visit(world, visit, team) }
  if tied.size > 1 {
    @expect_line("  {why_open(world, standings, tied)} No winner is picked.")

    // An account that leaves the tie open has to say so if its seed is still certain.
    if standings.seeds(world, team) is [seed] {
      reason = "as the only eligible team in this tie"
      @expect_line("  {world.names[team]} takes seed {seed} in any order, {reason}.")
    }
  }
}

fn decided_by(world: World, standings: Standings, team: Int) -> Text {
  if standings.circle(team) is not none { return "CIRCULAR TEST" }
  if standings.holders(standings.positions[team]).size > 1 { return "UNBROKEN TIE" }
  standings.visits[team].last().map(visit => step_title(world, visit)) else "Conference record"
}

// The teams that hold or share each position, from the first to the last.
fn lineup(world: World, standings: Standings) -> List<List<Int>> {
  Set.of(standings.positions)
    .keys()
    .sorted()
    .map(position => alphabetical(world, standings.holders(position)))
}

// A tie's eligible teams are shown together, since they share its seeds. An ineligible team shares
// nothing, even with another one, so it's shown by itself.
type Sharing = together | apart(team: Int)

fn sharing(world: World, team: Int) -> Sharing {
  if world.ineligible.has(team) { :apart(team) } else { :together }
}

// Checks the table, and then the account of each seed.
pub fn Page.expect_seeding(edit self, world: World, standings: Standings) {
  @expect_row(["Seed", "Team", "Record", "Decided by"])
  for tied in lineup(world, standings) {
    for team in tied {
      @expect_row([
        span_of(standings.seeds(world, team)),
        world.names[team],
        won_lost(world, team, world.teams()),
        decided_by(world, standings, team),
      ])
    }
  }

  for tied in lineup(world, standings) {
    for _, subjects in tied.group_by(team => sharing(world, team)) {
      @expect_line("")
      @expect_account(world, standings, subjects)
    }
  }
}

pub fn expect_report(world: World, printed: Str) {
  var page = Page(printed)
  page.expect_seeding(world, model.final_standings(world))
  page.expect_end()
}

// Every combination of winners, in alphabetical order.
pub fn codes(game_count: Int) -> List<Text> {
  if game_count == 0 { return [""] }
  codes(game_count - 1).flat_map(start => ["{start}A", "{start}B"])
}

fn outcome_text(world: World, winner: Int, loser: Int) -> Text {
  "{world.names[winner]} over {world.names[loser]}"
}

pub fn combination_title(world: World, code: Str) -> Text {
  outcomes = world.outcomes(code).map(((winner, loser)) => outcome_text(world, winner, loser))
  "{code}: {outcomes.join(", ")}"
}

fn short_seeding(world: World, standings: Standings) -> Text {
  entries = lineup(world, standings).map(tied => {
    runs = tied.chunks_by(team => sharing(world, team)).map(run => {
      "{span_of(standings.seeds(world, run[0]))} {run.map(team => world.names[team]).join(" = ")}"
    })

    entry = runs.join(" = ")
    if standings.circle(tied[0]) is not none { return "{entry} (circular test)" }
    if tied.size > 1 { "{entry} (unbroken tie)" } else { entry }
  })

  entries.join(", ")
}

// The teams with the best chances come first.
fn Page.expect_possible_seeds(edit self, world: World, by_combination: [Standings]) {
  spans = world.teams().map(team => by_combination.filter_map(standings => {
    seeds = standings.seeds(world, team)
    (try seeds.first(), seeds.size)
  }))

  possible = spans.map(own => Set.of(own).keys().sorted())
  for team in alphabetical(world, world.teams()).sorted_by(team => possible[team]) {
    if world.ineligible.has(team) { continue }
    entries = possible[team].map(span => {
      entry = "{seed_span(span.0, span.1)} ({spans[team].count(other => other == span)})"
      if span.1 > 1 { "tied {entry}" } else { entry }
    })

    @expect_row([world.names[team], entries.join(", ")])
  }
}

// Checks the games left, the seeding for each combination of winners, and the possible seeds.
pub fn Page.expect_outlook(edit self, world: World) {
  for line in ["", "Games left", ""] { @expect_line(line) }
  @expect_row(["Game", "A", "B"])
  for index, (one, other) in world.fixtures {
    @expect_row(["{index + 1}", outcome_text(world, one, other), outcome_text(world, other, one)])
  }

  for line in ["", "Seeding for each combination of winners"] { @expect_line(line) }
  var by_combination = List<Standings>()
  for code in codes(world.fixtures.size) {
    standings = model.final_standings(world.after(code))
    @expect_line("")
    @expect_line(combination_title(world, code))
    @expect_line("  {short_seeding(world, standings)}")
    by_combination.push(standings)
  }

  for line in ["", "Possible seeds (and in how many combinations)", ""] { @expect_line(line) }
  @expect_possible_seeds(world, by_combination)
}

pub fn warning(counts: Str) -> Text {
  "tiebreak: warning: teams have unequal numbers of games, played and left: {counts}\n"
}

// All that's written on standard error for a conference that's accepted.
pub fn standard_error(world: World) -> Text {
  sides = (world.games + world.fixtures).flat_map(((one, other)) => [one, other])
  var entries = List<Text>()
  for count in reverse 0..=sides.size {
    teams = world.teams().filter(team => sides.count(side => side == team) == count)
    if teams == world.teams() { return "" }
    if not teams.is_empty() { entries.push("{count} for {named(world, teams)}") }
  }

  warning(entries.join("; "))
}

// The sets of `size` results from the games at `from` and later, in the order that they're
// printed. Each result is a game and its letter in a code.
fn result_sets(size: Int, from: Int, game_count: Int) -> List<List<(Int, u8)>> {
  if size == 0 { return [[]] }
  var sets = List<List<(Int, u8)>>()
  for game in from..game_count {
    for letter in "AB".bytes {
      for rest in result_sets(size - 1, game + 1, game_count) { sets.push([(game, letter)] + rest) }
    }
  }

  sets
}

// Tries every set of results, from the smallest up. One is a way if no combination without the
// outcome meets it, and it doesn't contain a smaller way.
fn ways_by_trial(game_count: Int, others: [Text]) -> List<List<(Int, u8)>> {
  var found = List<List<(Int, u8)>>()
  for size in 0..=game_count {
    for set in result_sets(size, 0, game_count) {
      if found.any(smaller => smaller.all(part => set.has(part))) { continue }
      if others.all(code => set.any(((game, letter)) => code[game] != letter)) { found.push(set) }
    }
  }

  found
}

fn winner_and_loser(world: World, game: Int, letter: u8) -> (Int, Int) {
  world.outcomes("{Char(letter)}".repeat(world.fixtures.size))[game]
}

fn result_text(world: World, game: Int, letter: u8) -> Text {
  (winner, loser) = winner_and_loser(world, game, letter)
  series = world.fixtures.count(pair => pair == (winner, loser) or pair == (loser, winner))
  number = if series > 1 { " (game {game + 1})" } else { "" }
  "{world.names[winner]} beats {world.names[loser]}{number}"
}

// How many of the seeds that a team holds or shares are in a prize.
type Share = all_seeds | some_seeds | no_seeds

fn share_of(world: World, prize: Span, standings: Standings, team: Int) -> Share {
  inside = standings.seeds(world, team).map(seed => prize.fits(seed))
  if not inside.has(true) {
    :no_seeds
  } else if inside.has(false) {
    :some_seeds
  } else {
    :all_seeds
  }
}

fn Page.expect_block(edit self, world: World, team: Int, shares: [Share], wanted: Share) {
  all_codes = codes(world.fixtures.size)
  others = worlds.numbers(shares.size).filter(at => shares[at] != wanted).map(at => all_codes[at])
  if others.size == shares.size { return }

  ways = ways_by_trial(world.fixtures.size, others)
  is_unaided =
    ways.any(way => way.all(((game, letter)) => winner_and_loser(world, game, letter).0 == team))
  verb = if wanted is :all_seeds { "gets it" } else { "is in an open tie for it" }
  help = if wanted is :all_seeds and is_unaided { ", and needs no help" } else { "" }
  count = shares.size - others.size
  @expect_line("  {world.names[team]} {verb} in {count} of {shares.size}{help}:")
  for index, way in ways {
    results = in_words(way.map(((game, letter)) => result_text(world, game, letter)))
    @expect_line(if index == 0 { "    if {results}" } else { "    or {results}" })
  }
}

// Reads names as a person would: outside quotes, a comma or any "and" ends one.
fn names_read_from(list: Str) -> List<Text> {
  var found = List<Text>()
  for index, part in list.split('"').list() {
    if index % 2 == 1 {
      found.push(part)
      continue
    }

    words = part.replace(",", " and").words().map(word => "{word}")
    for run in words.split_where(word => word.lower_ascii() == "and") {
      if not run.is_empty() { found.push(run.join(" ")) }
    }
  }

  found
}

fn Page.expect_settled(edit self, world: World, shares: [List<Share>], label: Str, wanted: Share) {
  teams = world.teams().filter(team => shares[team].all(own => own == wanted))
  if teams.is_empty() { return }

  // The line reads back as just these teams, and has no quotes that aren't needed for that.
  names = alphabetical(world, teams).map(team => world.names[team])
  line = @next_line()
  expect names_read_from(line.trim_prefix("  {label}: ")) == names
  shown = names.map(name => if names_read_from(name) == [name] { name } else { "\"{name}\"" })
  expect line == "  {label}: {in_words(shown)}"
}

fn Page.expect_prize(edit self, world: World, by_combination: [Standings], prize: Span) {
  shares = world.teams()
    .map(team => by_combination.map(standings => share_of(world, prize, standings, team)))
  @expect_settled(world, shares, "Clinched", :all_seeds)
  @expect_settled(world, shares, "Open tie", :some_seeds)
  for count in reverse 0..by_combination.size {
    for team in alphabetical(world, world.teams()) {
      if Set.of(shares[team]).size > 1 and shares[team].count(own => own is :all_seeds) == count {
        @expect_block(world, team, shares[team], :all_seeds)
        @expect_block(world, team, shares[team], :some_seeds)
      }
    }
  }

  @expect_settled(world, shares, "Out", :no_seeds)
}

// Checks all that --scenarios prints, for prizes that have these headings and seeds.
pub fn expect_scenarios(world: World, prizes: [(Text, Span)], printed: Str) {
  count = world.fixtures.size
  by_combination = codes(count).map(code => model.final_standings(world.after(code)))
  var page = Page(printed)
  page.expect_line("Scenarios, with {count} {if count == 1 { "game" } else { "games" }} left")
  for (heading, prize) in prizes {
    page.expect_line("")
    page.expect_line(heading)
    page.expect_prize(world, by_combination, prize)
  }

  page.expect_end()
}
