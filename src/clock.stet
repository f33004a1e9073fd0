// The game clock, which counts down to 0:00 in each period.

// What a clock can show, up to 99:59.
pub type Seconds = Int where 0 <= it < 6000
pub type Length = Int where 1 <= it < 6000
pub type PeriodCount = Int where 1 <= it <= 99

// Periods are numbered from 1 straight on through overtime, so OT1 of a four-period game is 5.
pub type Period = Int where 1 <= it <= 198

pub data Stamp { period: Period, clock: Seconds }

pub data Timing {
  periods: PeriodCount = 4,
  period_length: Length = 480,
  overtime_length: Length = 180,
}

// Reads "7:42" or "07:42".
pub fn parse(word: Str) -> Seconds? {
  (before, some(after)) = word.cut(':') else return none
  minutes = try before.parse_digits(10)
  seconds = try after.parse_digits(10)
  if minutes > 99 or seconds > 59 or after.size != 2 { return none }
  minutes * 60 + seconds
}

pub fn show(seconds: Int) -> Text { "{seconds / 60}:{(seconds % 60).zero_pad(2)}" }

pub fn Stamp.is_before(self, other: Stamp) -> Bool {
  @period < other.period or (@period == other.period and @clock > other.clock)
}

// Reads "P2" or "OT1", and returns none if this game has no such period.
pub fn Timing.parse_period(self, word: Str) -> Period? {
  name = word.upper_ascii()
  if name.strip_prefix("OT") is some(digits) {
    return @periods + try PeriodCount.of(try digits.parse_digits(10))
  }

  period = try PeriodCount.of(try (try name.strip_prefix("P")).parse_digits(10))
  if period <= @periods { period } else { none }
}

pub fn Timing.period_name(self, period: Period) -> Text {
  if period <= @periods { "P{period}" } else { "OT{period - @periods}" }
}

pub fn Timing.stamp_text(self, stamp: Stamp) -> Text {
  "{@period_name(stamp.period)} {show(stamp.clock)}"
}

pub fn Timing.length_of(self, period: Period) -> Length {
  if period <= @periods { @period_length } else { @overtime_length }
}

pub fn Timing.tip_off(self) -> Stamp { Stamp { period: 1, clock: @period_length } }

// The seconds of play since the tip-off. The end of one period and the start of the next are the
// same instant, which makes the break between them one stoppage.
pub fn Timing.elapsed(self, stamp: Stamp) -> Int {
  // The earlier periods in full, and what has run off the clock in this one.
  claim result
    == min(stamp.period - 1, @periods) * @period_length
      + max(stamp.period - 1 - @periods, 0) * @overtime_length
      + (if stamp.period > @periods { @overtime_length } else { @period_length })
      - stamp.clock

  regular = min(stamp.period, @periods)
  regular * @period_length + (stamp.period - regular) * @overtime_length - stamp.clock
}
