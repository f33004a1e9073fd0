// One player of a circuit, as each log has them and added up.
import ./court { Tally }
import ./entrant { Entrant }
import ./roster { Member }

// A player's row in one game's record.
pub data Listing {
  file: Str,
  member: read Member,
  game_counts: Bool,
  has_played: Bool,  // even for 0:00
  tally: Tally,
  seconds_in_box: Int,
  goals: Int,
}

// `listings` has one for each log whose roster has this number, in the order of the files.
pub data Career { number: Int, listings: List<Listing> }

// Every player that any log gives this team, by number.
pub fn all_in(team: Entrant) -> List<Career> {
  var all = List<Listing>()
  for part in team.appearances {
    goals = part.fixture.log.goals_by_number(part.side)
    for number, member in part.team().members {
      all.push(Listing {
        file: part.fixture.file,
        member,
        game_counts: part.fixture.counts(),
        has_played: part.court().spells.any(spell => spell.lineup.has(number)),
        tally: part.court().tally_of(number),
        seconds_in_box: part.court().box.seconds_served(number),
        goals: goals.get(number) else 0,
      })
    }
  }

  all
    .group_by(listing => listing.member.player.number)
    .map((number, listings) => Career { number, listings })
    .sorted_by(career => career.number)
}

// The first name that's given, or "" if there's none.
pub fn Career.name(self) -> Text {
  @listings.first_where(listing => not listing.member.name.is_empty())?.member.name else ""
}

// Whether any two logs disagree on the class, the allowance or a name that both give.
pub fn Career.has_differences(self) -> Bool {
  name = @name()
  @listings.any(listing => {
    listing.member.player.class != @listings[0].member.player.class
      or listing.member.player.allowance != @listings[0].member.player.allowance
      or (not listing.member.name.is_empty() and listing.member.name != name)
  })
}

pub data PlayerTotal {
  games: Int = 0,
  tally: Tally = Tally {},
  seconds_in_box: Int = 0,
  goals: Int = 0,
}

pub fn Career.total(self) -> PlayerTotal {
  var total = PlayerTotal {}
  for listing in @listings {
    if not listing.game_counts { continue }
    if listing.has_played { total.games += 1 }
    total.tally = total.tally.plus(listing.tally)
    total.seconds_in_box += listing.seconds_in_box
    total.goals += listing.goals
  }

  total
}
