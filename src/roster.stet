// The two teams: their players and their starting lineups.
import unicode
import ./header { Header, are_distinct }
import ./lines { Line, Problem, Words }
import ./lineup { Lineup, Player }
import ./points { Class }
import ./roll_call

pub const keywords: List<Text> = ["team", "player", "start"]

pub data Member { player: Player, name: Text }

pub data Team {
  code: Text,
  given_name: Text,  // empty if the log gives none
  members: Map<Int, Member> = Map(),
  starters: Lineup = Lineup.empty(),
}

pub fn Team.name(self) -> Str {
  if @given_name.is_empty() { @code } else { @given_name }
}

// A team is known by its code, in either case.
pub fn Team.key(self) -> Text { unicode.name_key(@code) }

// The home team is the one that's listed first.
pub type Side = home | away

pub data Teams { home: Team, away: Team }

pub fn Teams.on(self, side: Side) -> edit Team {
  if side is :home { @home } else { @away }
}

// The lines may be in any order.
pub fn read(roster_lines: [Line], header: Header) -> Teams {
  proved require are_distinct(header.allowances)

  var teams = read_teams(roster_lines.filter(line => line.keyword() == "team"))
  lines.read_each(roster_lines.filter(line => line.keyword() == "player"), (_, edit words) => {
    words.keyword("player")
    side = teams.read_side(edit words)
    teams.on(side).add_member(edit words, header)
  })

  var started = List<Side>()
  lines.read_each(roster_lines.filter(line => line.keyword() == "start"), (_, edit words) => {
    words.keyword("start")
    side = teams.read_side(edit words)
    edit team = teams.on(side)
    if started.has(side) {
      fail Problem { message: "{team.code} already has a starting lineup" }
    }

    started.push(side)
    team.starters = roll_call.read_start(edit words, team).lineup
  })

  if Side.all.first_where(side => not started.has(side)) is some(side) {
    fail lines.missing("there's no 'start' line for {teams.on(side).code}")
  }

  teams
}

fn read_teams(team_lines: [Line]) -> Teams {
  var teams = List<Team>()
  lines.read_each(team_lines, (_, edit words) => {
    words.keyword("team")
    code = words.word("a team's code")
    if teams.size == 2 { fail Problem { message: "there are already two teams" } }
    if teams.any(team => team.has_code(code)) {
      fail Problem { message: "both teams have the code {code}" }
    }

    teams.push(Team { code, given_name: words.phrase() })
  })

  [home, away] = teams else fail lines.missing("a game needs two 'team' lines")
  Teams { home, away }
}

fn Team.has_code(self, code: Str) -> Bool { unicode.name_key(code) == @key() }

pub fn Teams.read_side(self, edit words: Words) -> Side {
  words.value<Side>("{@home.code} or {@away.code}", code => {
    if @home.has_code(code) { :home } else if @away.has_code(code) { :away } else { none }
  })
}

// Reads a number, a class, and then a name and +tags in any order.
fn Team.add_member(edit self, edit words: Words, header: Header) {
  proved require are_distinct(header.allowances)

  number = words.value("a player's number", word => word.parse_digits(10))
  if @members.has(number) {
    fail Problem { message: "{@code} already has a number {number}" }
  }

  class = words.points("a class of at most 4.5, such as 1.5", Class.of)
  var name = List<Text>(), tags = List<Text>()
  while not words.is_done() {
    word = words.word("a name or a +tag")
    if word.strip_prefix("+") is some(tag) {
      tags.push(unicode.name_key(tag))
    } else if word.has('+') {
      fail Problem { message: "'{word}' has a + in it, and a tag needs a plain space before its +" }
    } else {
      name.push(word)
    }
  }

  // A mistyped tag would lose an allowance, and a legal lineup would be reported.
  if tags.first_where(tag => not header.has_tag(tag)) is some(unknown) {
    fail Problem { message: "the header has no allowance for +{unknown}" }
  }

  refuse_slips_in_name(name, tags, header)
  player = Player { number, class, allowance: header.allowance_for(class, tags) }
  @members[number] = Member { player, name: name.join(" ") }
}

// The rest of a class, a comment or a tag that was taken for the name could change the verdict.
fn refuse_slips_in_name(name: [Text], tags: [Text], header: Header) {
  // A no-break space parts words too, since the scorer can't tell it from a plain one.
  parts = name.flat_map(word => unicode.words(word).map(part => copy part))
  if parts.first() is some(first) and first.get(0) is some('0'..='9' | '.' | ',') {
    fail Problem {
      message: "a name can't begin with '{first}': "
        + "type the class as one word, such as 1.5, and then the name",
    }
  }

  if parts.first_where(part => part.starts_with("#")) is some(part) {
    fail Problem {
      message: "'{part}' can't be in a name: "
        + "for a comment, type a plain space on each side of the #",
    }
  }

  // The whole words are tried too, as a tag can have a no-break space in it.
  for word in name + parts {
    tag = unicode.name_key(word)
    if header.has_tag(tag) and not tags.has(tag) {
      fail Problem {
        message: "'{word}' is a tag: type +{word}, "
          + "or if it's part of the name, spell it another way",
      }
    }
  }
}

// Reads a player's number, or "none" for an empty place. A team that plays short has to say so,
// because a number that was just left out would make an illegal lineup look legal.
pub fn Team.read_place(self, edit words: Words) -> Player? {
  if words.accept("none") { none } else { @read_player(edit words) }
}

pub fn Team.read_player(self, edit words: Words) -> Player {
  words.value("a number on {@code}'s roster", word => {
    @members.get(try word.parse_digits(10))?.player
  })
}
