// The header: the game's title, and the competition's timing, limit and allowances.
import unicode
import ./clock { Timing }
import ./lines { Line, Problem, Words }
import ./points { AllowanceAmount, Class, TeamLimit }

pub const keywords: List<Text> = [
  "game", "periods", "overtime", "penalty", "limit", "cap", "allowance",
]

// Raises the limit for each player in the lineup who has the tag, and a class from lowest to
// highest.
pub data Allowance {
  tag: Text,
  amount: AllowanceAmount,
  lowest: Class = 0,
  highest: Class = points.highest_class,
}

// `cap` is the most that allowances can raise `base` to.
pub data Limit { base: TeamLimit, cap: TeamLimit? = none }

pub data Header {
  title: Text = "",
  timing: Timing = Timing {},
  penalty_length: clock.Length = 30,
  limit: Limit,
  allowances: List<Allowance> = [],
}

pub spec fn Allowance.covers(self, tag: Str, class: Int) -> Bool {
  @tag == tag and @lowest <= class <= @highest
}

// No two allowances for one tag share a class.
pub spec fn are_distinct(allowances: [Allowance]) -> Bool {
  every later, b in allowances {
    every a in allowances[..later] {
      a.tag != b.tag or a.highest < b.lowest or b.highest < a.lowest
    }
  }
}

// What one tag is worth to a player of this class.
pub spec fn worth(allowances: [Allowance], tag: Str, class: Int) -> Int {
  if allowances.first_where(allowance => allowance.covers(tag, class)) is some(found) {
    found.amount
  } else {
    0
  }
}

pub spec fn worth_of_tags(allowances: [Allowance], tags: [Text], class: Int) -> Int {
  last = tags.last() else return 0
  earlier = tags[..tags.size - 1]
  worth_of_tags(allowances, earlier, class)
    + if earlier.has(last) { 0 } else { worth(allowances, last, class) }
}

// Each line has to begin with one of `keywords`.
pub fn read(header_lines: [Line]) -> Header {
  claim if succeeds {
    are_distinct(result.allowances)
      and result.limit.base <= (result.limit.cap else result.limit.base)
  }

  var header = Header { limit: Limit { base: 0 } }, set_at = Map<Text, Int>()
  lines.read_each(header_lines, (number, edit words) => {
    invariant are_distinct(header.allowances)

    keyword = words.word("a keyword").lower_ascii()
    if keyword != "allowance" and set_at.get(keyword) is some(first) {
      fail Problem { message: "'{keyword}' was already given on line {first}" }
    }

    set_at[keyword] = number
    header.set(keyword, edit words)
  })

  if not set_at.has("limit") {
    fail lines.missing("the header has no line such as 'limit 8.0'")
  }

  if header.limit.cap is some(cap) and cap < header.limit.base {
    fail lines.mistake_at(set_at["cap"], "the cap is below the limit")
  }

  header
}

fn Header.set(edit self, keyword: Str, edit words: Words) {
  match keyword {
    "game" => @title = words.phrase()
    "periods" => {
      @timing.periods = words.value("a number of periods from 1 to 99", word => {
        clock.PeriodCount.of(try word.parse_digits(10))
      })

      @timing.period_length = words.length()
    }
    "overtime" => @timing.overtime_length = words.length()
    "penalty" => @penalty_length = words.length()
    "limit" => @limit.base = words.points("a limit of at most 18.0, such as 8.0", TeamLimit.of)
    "cap" => @limit.cap = words.points("a cap of at most 18.0, such as 9.5", TeamLimit.of)
    "allowance" => @add_allowance(read_allowance(edit words))
    else => panic("'{keyword}' isn't a header keyword")
  }
}

fn read_allowance(edit words: Words) -> Allowance {
  tag = unicode.name_key(words.word("a tag, such as female").trim_prefix("+"))
  amount = words.points("an allowance of at most 2.0, such as 0.5", AllowanceAmount.of)
  if not words.accept("for") { return Allowance { tag, amount } }

  (first, last) =
    parse_classes(words.peek()) else fail words.unexpected("a range of classes, such as 0.5-1.5")
  (lowest, highest) = words.value<(Class, Class)>(
    "classes of at most 4.5, such as 0.5-1.5",
    _ => (try Class.of(first), try Class.of(last)),
  )
  Allowance { tag, amount, lowest, highest }
}

// Reads "0.5-1.5", or "2.0" for one class.
fn parse_classes(word: Str) -> (Int, Int)? {
  (first, last) = word.cut('-')
  lowest = try points.parse(first)
  highest = try points.parse(last else first)
  if lowest <= highest { (lowest, highest) } else { none }
}

fn Header.add_allowance(edit self, take allowance: Allowance) {
  if @allowances.any(other => other.overlaps(allowance)) {
    fail Problem { message: "'{allowance.tag}' already has an allowance for some of these classes" }
  }

  @allowances.push(allowance)
}

fn Allowance.overlaps(self, other: Allowance) -> Bool {
  @tag == other.tag and @lowest <= other.highest and other.lowest <= @highest
}

pub fn Header.has_tag(self, tag: Str) -> Bool { @allowances.any(allowance => allowance.tag == tag) }

// The half points that a player with this class and these tags adds to the limit.
pub fn Header.allowance_for(self, class: Class, tags: [Text]) -> Size {
  proved require are_distinct(@allowances)

  // Each tag counts once, however often it's typed, and for one allowance at most.
  claim result == worth_of_tags(@allowances, tags, class)

  proof tags_add_up(@allowances, tags, class)
  @allowances
    .filter(allowance => tags.has(allowance.tag) and allowance.lowest <= class <= allowance.highest)
    .sum(allowance => allowance.amount)
}

proof fn tags_add_up(allowances: [Allowance], tags: [Text], class: Int) {
  require are_distinct(allowances)
  claim worth_of_tags(allowances, tags, class)
    == allowances
      .filter(
        allowance => tags.has(allowance.tag) and allowance.lowest <= class <= allowance.highest
      )
      .sum(allowance => allowance.amount)

  if tags.last() is some(last) {
    tags_add_up(allowances, tags[..tags.size - 1], class)
    one_more_tag(allowances, tags[..tags.size - 1], last, class)
  }
}

proof fn one_more_tag(allowances: [Allowance], tags: [Text], tag: Text, class: Int) {
  require are_distinct(allowances)
  claim allowances
      .filter(
        allowance => (tags + [tag]).has(allowance.tag)
          and allowance.lowest <= class <= allowance.highest
      )
      .sum(allowance => allowance.amount)
    == allowances
        .filter(
          allowance => tags.has(allowance.tag) and allowance.lowest <= class <= allowance.highest
        )
        .sum(allowance => allowance.amount)
      + if tags.has(tag) { 0 } else { worth(allowances, tag, class) }

  if allowances.size > 0 {
    one_more_tag(allowances[..allowances.size - 1], tags, tag, class)
  }
}
