// Plays random games a second at a time, as README.md describes them, and says what each one's
// record should be and which events could come next. It shares no code with the program, and counts
// points as floats.
import random

pub const squad_size = 7

data ModelAllowance { tag: Text, amount: F64, lowest: F64, highest: F64 }

// These are README.md's defaults.
pub data ModelHeader {
  periods: Int = 4,
  period_length: Int = 480,
  overtime_length: Int = 180,
  penalty_length: Int = 30,
  limit: F64,
  cap: F64? = none,
  allowances: List<ModelAllowance> = [],
}

pub data ModelPlayer { class: F64, allowance: F64, in_box: Int = 0, goals: Int = 0 }
data Sentence { number: Int, left: Int, is_full: Bool }

// One second of play or one goal, who was on court for it, and when they last changed.
pub data Play { numbers: List<Int>, since: Text, seconds: Int, scored: Int, conceded: Int }

pub data ModelTeam {
  code: Text,
  header: ModelHeader,
  players: List<ModelPlayer>,  // by number
  on_court: List<Int>,
  changed_at: Text,
  box: List<Sentence> = [],
  plays: List<Play> = [],
  goals_by_period: List<Int> = [0],
  scored_at: List<Text> = [],
}

pub data Model {
  header: ModelHeader,
  teams: List<ModelTeam>,
  period: Int = 1,
  clock: Int,
  has_ended: Bool = false,
  setup: List<Text>,  // the header, player and start lines
  events: List<Text> = [],
  play_by_play: List<Text> = [],
}

pub fn as_clock(seconds: Int) -> Text { "{seconds / 60}:{seconds % 60 / 10}{seconds % 10}" }

pub fn signed(n: Int) -> Text {
  if n > 0 { "+{n}" } else { "{n}" }
}

fn ModelTeam.points(self, numbers: [Int]) -> F64 { numbers.sum(number => @players[number].class) }

fn ModelTeam.allowed(self, numbers: [Int]) -> F64 {
  allowed = @header.limit + numbers.sum(number => @players[number].allowance)
  if @header.cap is some(cap) and allowed > cap { cap } else { allowed }
}

pub fn ModelTeam.is_illegal(self, numbers: [Int]) -> Bool { @points(numbers) > @allowed(numbers) }
fn ModelTeam.is_boxed(self, number: Int) -> Bool { @box.any(sentence => sentence.number == number) }
fn ModelTeam.can_score(self) -> Bool { @on_court.any(number => not @is_boxed(number)) }
pub fn ModelTeam.goals(self) -> Int { @plays.sum(play => play.scored) }

fn ModelTeam.is_serving(self, at: Int) -> Bool {
  @box[..at].all(earlier => earlier.number != @box[at].number)
}

fn ModelTeam.note(edit self, seconds: Int, scored: Int, conceded: Int) {
  @plays.push(Play { numbers: @on_court.sorted(), since: @changed_at, seconds, scored, conceded })
}

fn halves(edit rng: random.Rng, lowest: Int, highest: Int) -> F64 {
  F64(lowest + rng.below(highest - lowest + 1)) / 2.0
}

// Any line but the limit may be left out.
fn ModelHeader.random(edit rng: random.Rng, edit setup: List<Text>) -> ModelHeader {
  var header = ModelHeader { limit: halves(edit rng, 12, 20) }
  setup.push("limit {header.limit}")
  if rng.below(8) > 0 {
    header.periods = 1 + rng.below(4)
    header.period_length = 1 + rng.below(120)
    setup.push("periods {header.periods} {as_clock(header.period_length)}")
  }

  if rng.below(4) > 0 {
    header.overtime_length = 1 + rng.below(60)
    setup.push("overtime {as_clock(header.overtime_length)}")
  }

  if rng.below(2) == 0 {
    header.penalty_length = 1 + rng.below(60)
    setup.push("penalty {as_clock(header.penalty_length)}")
  }

  if rng.below(2) == 0 {
    cap = header.limit + halves(edit rng, 0, 3)
    header.cap = cap
    setup.push("cap {cap}")
  }

  for tag in ["female", "junior", "veteran"] {
    // A tag has no allowance, or one for every class, or one on each side of a gap.
    split = halves(edit rng, 1, 5)
    ranges: List<(F64, F64)> = match rng.below(3) {
      0 => []
      1 => [(0.0, 99.5)]
      else => [(0.5, split), (split + halves(edit rng, 1, 2), 3.5)]
    }

    for (lowest, highest) in ranges {
      amount = halves(edit rng, 0, 2)
      header.allowances.push(ModelAllowance { tag, amount, lowest, highest })
      classes = if lowest == highest { "{lowest}" } else { "{lowest}-{highest}" }
      setup.push("allowance {tag} {amount}{if ranges.size == 1 { "" } else { " for {classes}" }}")
    }
  }

  header
}

fn ModelHeader.allowance(self, class: F64, tag: Str) -> F64 {
  for allowance in @allowances {
    if allowance.tag == tag and allowance.lowest <= class <= allowance.highest {
      return allowance.amount
    }
  }

  0.0
}

// Types each empty place as "none", anywhere among the numbers.
pub fn as_places(numbers: [Int], count: Int, edit rng: random.Rng) -> Text {
  var words = numbers.map(number => "{number}")
  words.grow_to(count, "none")
  rng.shuffle(edit words)
  words.join(" ")
}

pub fn some_of<T: Copy>(items: [T], most: Int, edit rng: random.Rng) -> List<T> {
  var chosen = copy items
  rng.shuffle(edit chosen)
  chosen.truncate(most)
  chosen
}

pub fn Model.new(edit rng: random.Rng, codes: [Str]) -> Model {
  var teams = List<ModelTeam>(), setup = List<Text>()
  header = ModelHeader.random(edit rng, edit setup)
  for code in codes {
    var players = List<ModelPlayer>()
    for number in 0..squad_size {
      class = halves(edit rng, 1, 7)
      tags = some_of(header.allowances, rng.below(3), edit rng).map(known => copy known.tag)
      allowance = Set.of(tags).keys().sum(tag => header.allowance(class, tag))
      setup.push("player {code} {number} {class}{tags.map(tag => " +{tag}").join("")}")
      players.push(ModelPlayer { class, allowance })
    }

    squad = List.filled_by(squad_size, number => Int(number))
    on_court = some_of(squad, if rng.below(8) == 0 { 3 } else { 4 }, edit rng)
    setup.push("start {code} {as_places(on_court, 4, edit rng)}")
    changed_at = "P1 {as_clock(header.period_length)}"
    teams.push(ModelTeam { code, header, players, on_court, changed_at })
  }

  Model { header, teams, clock: header.period_length, setup }
}

// Only the order of the teams and of the events matters, so the other lines go anywhere.
pub fn Model.log(self, edit rng: random.Rng) -> List<Text> {
  var log = @teams.map(team => "team {team.code}")
  log.extend(@events)
  for line in @setup { log.insert(rng.below(log.size + 1), line) }
  log
}

fn Model.period_name(self, period: Int) -> Text {
  if period <= @header.periods { "P{period}" } else { "OT{period - @header.periods}" }
}

pub fn Model.stamp(self) -> Text { "{@period_name(@period)} {as_clock(@clock)}" }

// Notes an event that has just happened. The record spells out what the scorer may leave out.
pub fn Model.write(edit self, typed: Str, left_out: Str = "") {
  @events.push("{@stamp()} {typed}")
  @play_by_play.push("{@stamp()} {@teams[0].goals()}-{@teams[1].goals()} {typed}{left_out}")
}

// Plays one second, or starts the next period.
fn Model.tick(edit self) {
  if @clock == 0 {
    if @period >= @header.periods and @teams[0].goals() != @teams[1].goals() { return }
    if @period == @header.periods + 99 { return }
    @period += 1
    @clock = if @period <= @header.periods {
      @header.period_length
    } else {
      @header.overtime_length
    }

    for edit team in @teams { team.goals_by_period.push(0) }
    return
  }

  @clock -= 1
  for edit team in @teams {
    team.note(1, 0, 0)
    for at in 0..team.box.size {
      if team.is_serving(at) {
        team.box[at].left -= 1
        team.players[team.box[at].number].in_box += 1
      }
    }

    team.box.retain(sentence => sentence.left > 0)
  }
}

fn Model.goal(edit self, side: Int, scorer: Int?) {
  if scorer is some(number) { @teams[side].players[number].goals += 1 }
  @teams[side].goals_by_period[@period - 1] += 1
  @teams[side].scored_at.push(@stamp())
  @teams[side].note(0, 1, 0)
  @write("goal {@teams[side].code}{if scorer is some(number) { " {number}" } else { "" }}")
  edit other = @teams[1 - side]
  other.note(0, 0, 1)
  for at in 0..other.box.size {
    if other.is_serving(at) and not other.box[at].is_full {
      _ = other.box.remove(at)
      break
    }
  }
}

fn ModelTeam.bench(self) -> List<Int> {
  List.filled_by(squad_size, number => Int(number)).filter(number => not @on_court.has(number))
}

// Changes up to four places in one line. Any of them may be empty, before or after.
fn Model.substitute(edit self, side: Int, edit rng: random.Rng) {
  stamp = @stamp()
  edit team = @teams[side]
  var free: List<Int?> = team.on_court.filter(on => not team.is_boxed(on)).map(on => some(on))
  free.grow_by(4 - team.on_court.size, none)
  places = some_of(free, if rng.below(2) == 0 { 1 } else { 2 + rng.below(3) }, edit rng)
  if places.is_empty() { return }

  off = places.filter_map(place => place)
  on = some_of(team.bench(), places.size - if rng.below(8) == 0 { 1 } else { 0 }, edit rng)
  team.on_court = team.on_court.filter(number => not off.has(number)) + on
  team.changed_at = stamp
  leaving = as_places(off, places.size, edit rng)
  @write("sub {team.code} off {leaving} on {as_places(on, places.size, edit rng)}")
}

// Names everyone in the box and any others, or just the players who are already there.
fn Model.line_up(edit self, side: Int, edit rng: random.Rng) {
  stamp = @stamp()
  edit team = @teams[side]
  if rng.below(2) == 0 {
    boxed = team.on_court.filter(on => team.is_boxed(on))
    free = team.on_court.filter(on => not team.is_boxed(on)) + team.bench()
    count = if rng.below(8) == 0 { rng.below(4) } else { 4 }
    named = boxed + some_of(free, max(count - boxed.size, 0), edit rng)
    if Set.of(named) != Set.of(team.on_court) { team.changed_at = stamp }
    team.on_court = named
  }

  @write("lineup {team.code} {as_places(team.on_court, 4, edit rng)}")
}

// Makes one random move, if it's possible.
pub fn Model.step(edit self, edit rng: random.Rng) {
  side = rng.below(2)
  code = copy @teams[side].code
  number = rng.below(squad_size)
  other = rng.below(squad_size)
  is_on = @teams[side].on_court.has(number)
  is_boxed = @teams[side].is_boxed(number)
  has_scored = @teams[side].scored_at.has(@stamp())
  match rng.below(14) {
    0 => @tick()
    1 | 2 => for _ in 0..rng.below(40) { @tick() }
    3 | 4 if is_on and not is_boxed and not has_scored => @goal(side, number)
    3 if @teams[side].can_score() and not has_scored => @goal(side, none)
    5..=8 => @substitute(side, edit rng)
    9 | 10 if is_on => {
      @teams[side].box.push(Sentence {
        number,
        left: if other < 2 { 60 } else { @header.penalty_length },
        is_full: other == 0,
      })

      @write(
        "penalty {code} {number}{[" 1:00 full", " 1:00"].get(other) else ""}",
        if other < 2 { "" } else { " {as_clock(@header.penalty_length)}" },
      )
    }
    11 if is_boxed => {
      @teams[side].box.retain(sentence => sentence.number != number)
      @write("release {code} {number}")
    }
    12 | 13 => @line_up(side, edit rng)
    else => {}
  }
}

// An unfinished game stops at its last event, since the log doesn't show any time after that.
pub fn random_game(
  edit rng: random.Rng,
  home: Str = "A",
  away: Str = "B",
  steps: Int = 120,
) -> Model {
  var model = Model.new(edit rng, [home, away]), unfinished = copy model
  for _ in 0..rng.below(steps) {
    model.step(edit rng)
    if model.events.size > unfinished.events.size { unfinished = model }
  }

  if rng.below(3) == 0 { return unfinished }
  model.has_ended = true
  model.write("end")
  model
}

// It ends at the tip-off, after any events but a goal.
pub fn called_off_game(edit rng: random.Rng, home: Str, away: Str) -> Model {
  var model = Model.new(edit rng, [home, away])
  for _ in 0..rng.below(10) {
    var next = copy model
    next.step(edit rng)
    if next.teams[0].plays.is_empty() { model = next }
  }

  model.has_ended = true
  model.write("end")
  model
}

pub fn totals(plays: [Play]) -> Text {
  scored = plays.sum(play => play.scored)
  conceded = plays.sum(play => play.conceded)
  "{as_clock(plays.sum(play => play.seconds))} {scored} {conceded} {signed(scored - conceded)}"
}

fn ModelTeam.lineup_cells(self, numbers: [Int]) -> Text {
  places = numbers.sorted().map(number => "{number} ").join("") + "none ".repeat(4 - numbers.size)
  "{places}{@points(numbers).to_fixed(1)} {@allowed(numbers).to_fixed(1)}"
}

fn ModelTeam.flag(self, numbers: [Int]) -> Str {
  if @is_illegal(numbers) { " OVER" } else { "" }
}

fn ModelTeam.lineup_rows(self) -> List<Text> {
  @plays
    .group_by(play => copy play.numbers)
    .values()
    .sorted_by(plays => -plays.sum(play => play.seconds))
    .map(plays => "{@lineup_cells(plays[0].numbers)} {totals(plays)}{@flag(plays[0].numbers)}")
}

pub fn ModelTeam.breach_rows(self) -> List<Text> {
  @plays
    .chunks_by(play => copy play.numbers)
    .filter(plays => @is_illegal(plays[0].numbers))
    .map(plays => "{@code} {plays[0].since} {@lineup_cells(plays[0].numbers)} {totals(plays)}")
}

fn ModelTeam.player_row(self, number: Int) -> Text {
  player = @players[number]
  plays = @plays.filter(play => play.numbers.has(number))
  extra = player.allowance
  "{number} {player.class.to_fixed(1)} {if extra > 0.0 { extra.to_fixed(1) + " " } else { "" }}"
    + "{as_clock(plays.sum(play => play.seconds))} "
    + "{if player.in_box > 0 { as_clock(player.in_box) + " " } else { "" }}"
    + "{player.goals} {signed(plays.sum(play => play.scored - play.conceded))}"
}

pub fn Model.status(self) -> Text {
  if not @has_ended {
    "Unfinished at {@stamp()}"
  } else if @period >= @header.periods and @clock == 0 {
    "Final"
  } else {
    "Ended early at {@stamp()}"
  }
}

fn Model.summary(self) -> List<Text> {
  var rows: List<Text> = [
    "A {@teams[0].goals()}, B {@teams[1].goals()}",
    "{@status()}, {as_clock(@teams[0].plays.sum(play => play.seconds))} played",
    "",
    "Team " + List.filled_by(@period, at => @period_name(at + 1)).join(" "),
  ]
  rows + @teams.map(team => "{team.code} {team.goals_by_period.map(n => "{n}").join(" ")}")
}

fn Model.limit_check(self) -> List<Text> {
  allowances = if @header.allowances.is_empty() { "" } else { " plus allowances" }
  cap = if @header.cap is some(most) { ", capped at {most.to_fixed(1)}" } else { "" }
  title = "== Limit: {@header.limit.to_fixed(1)}{allowances}{cap} =="
  breaches = @teams.flat_map(team => team.breach_rows())
  if breaches.is_empty() {
    return [title, "Every lineup that played was within its limit."]
  }

  var rows: List<Text> = [
    title,
    "These lineups played OVER the limit:",
    "Team From Lineup Points Allowed Time For Against +/-",
  ]
  rows + breaches
}

// Every line of the record, with single spaces.
pub fn Model.record(self) -> List<Text> {
  var rows = @summary() + [""] + @limit_check()
  if not @has_ended {
    rows += ["", "== On court now ==", "Team Lineup Points Allowed"]
    for team in @teams {
      rows.push("{team.code} {team.lineup_cells(team.on_court)}{team.flag(team.on_court)}")
    }
  }

  for team in @teams {
    rows += ["", "== {team.code}: lineups ==", "Lineup Points Allowed Time For Against +/-"]
    rows += team.lineup_rows() + ["Total {totals(team.plays)}"]
    rows += ["", "== {team.code}: players ==", "No. Name Class Allowance Time In box Goals +/-"]
    rows += List.filled_by(team.players.size, number => team.player_row(number))
  }

  if @play_by_play.is_empty() { rows } else { rows + ["", "== Play by play =="] + @play_by_play }
}

pub fn Model.is_over_limit(self) -> Bool {
  @teams.any(team => {
    team.plays.any(play => team.is_illegal(play.numbers))
      or (not @has_ended and team.is_illegal(team.on_court))
  })
}

// Any action at all by this team, and whether it could happen now.
fn ModelTeam.any_action(self, now: Text, edit rng: random.Rng) -> (Text, Bool) {
  number = rng.below(squad_size)
  has_scored = @scored_at.has(now)
  match rng.below(9) {
    0 => (
      "goal {@code} {number}",
      @on_court.has(number) and not @is_boxed(number) and not has_scored,
    )
    1 => ("penalty {@code} {number}", @on_court.has(number))
    2 => ("release {@code} {number}", @is_boxed(number))
    3 => ("goal {@code}", @can_score() and not has_scored)
    4 | 5 => {
      count = [3, 4, 4, 4, 4, 5][rng.below(6)]
      var named = some_of(@on_court + @bench(), count - rng.below(2), edit rng)
      if rng.below(4) == 0 { named[0] = rng.below(squad_size + 1) }
      is_possible = count == 4
        and Set.of(named).size == named.size
        and named.all(player => player < squad_size)
        and @box.all(sentence => named.has(sentence.number))
      ("lineup {@code} {as_places(named, count, edit rng)}", is_possible)
    }
    else => {
      count = 1 + rng.below(3)
      off = mostly_from(@on_court, count, edit rng)
      on = mostly_from(@bench(), count, edit rng)
      is_possible = off.all(player => @on_court.has(player) and not @is_boxed(player))
        and on.all(player => not @on_court.has(player))
        and Set.of(off + on).size == off.size + on.size
        and count - off.size <= 4 - @on_court.size
      leaving = as_places(off, count, edit rng)
      ("sub {@code} off {leaving} on {as_places(on, count, edit rng)}", is_possible)
    }
  }
}

// Up to `count` numbers, which may repeat.
fn mostly_from(likely: [Int], count: Int, edit rng: random.Rng) -> List<Int> {
  var numbers = List<Int>()
  for _ in 0..count {
    match rng.below(8) {
      0 => {}
      1 => numbers.push(rng.below(squad_size))
      else => if rng.choice(likely) is some(number) { numbers.push(number) }
    }
  }

  numbers
}

// Any event at all, and whether it could follow this game's last one.
pub fn any_event(take model: Model, edit rng: random.Rng) -> (Text, Bool) {
  is_tied = model.teams[0].goals() == model.teams[1].goals()
  next_overtime = model.period_name(max(model.period, model.header.periods) + 1)
  match rng.below(8) {
    0 if model.period > 1 => ("{model.period_name(model.period - 1)} 0:00 end", false)
    1 => ("{model.period_name(model.period)} {as_clock(model.clock + 1)} end", false)
    2 => ("{next_overtime} 0:00 end", is_tied and not model.has_ended)
    else => {
      for _ in 0..rng.below(3) * rng.below(30) { model.tick() }
      (action, is_possible) = model.teams[rng.below(2)].any_action(model.stamp(), edit rng)
      ("{model.stamp()} {action}", is_possible and not model.has_ended)
    }
  }
}
