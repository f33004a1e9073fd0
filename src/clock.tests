expect parse("07:42") == 462
expect show(1920) == "32:00"

test "a clock reads back as it's shown" (seconds: Seconds) {
  expect parse(show(seconds)) == seconds
}

test "a mistyped clock is refused" {
  expect parse(each("", "742", "7:4", "7:420", "7:60", ":42", "7.42", "-1:00", "100:00")) is none
}

test "overtime is numbered after the regular periods" {
  timing = Timing {}
  expect timing.parse_period("p4") == 4
  expect timing.parse_period("OT2") == 6
  expect timing.period_name(6) == "OT2"
  expect timing.parse_period(each("P0", "P5", "OT0", "OT100", "P", "1", "Q1")) is none
}

test "game time runs on through the periods and overtime" {
  timing = Timing {}
  expect timing.elapsed(timing.tip_off()) == 0
  expect timing.elapsed(Stamp { period: 1, clock: 0 }) == 480
  expect timing.elapsed(Stamp { period: 2, clock: 480 }) == 480
  expect timing.elapsed(Stamp { period: 4, clock: 1 }) == 1919
  expect timing.elapsed(Stamp { period: 6, clock: 170 }) == 1920 + 180 + 10
}
