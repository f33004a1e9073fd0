// Classification values, limits and allowances. All are counted in half points, so sums are exact.

// A number above its bound has most likely lost its decimal point. Sums have no bound.
pub type Class = Int where 0 <= it <= highest_class
pub type AllowanceAmount = Int where 0 <= it <= 4  // 2.0
pub type TeamLimit = Int where 0 <= it <= 36       // 18.0, for a cap too
pub const highest_class = 9                        // 4.5

// Reads "3", "3.0" or "3.5". Any other fraction is refused and never rounded.
pub fn parse(word: Str) -> Int? {
  (digits, fraction) = word.cut('.')
  whole = try Size.of(try digits.parse_digits(10))
  match fraction else "0" {
    "0" => 2 * whole
    "5" => 2 * whole + 1
    else => none
  }
}

pub fn show(half_points: Size) -> Text { "{half_points / 2}.{half_points % 2 * 5}" }

expect parse("3") == 6
expect parse("0.5") == 1
expect show(17) == "8.5"

test "only whole and half points are read" {
  expect parse(each("", ".5", "3.", "2.25", "2.50", "2,5", "-1", "+1", "1e1")) is none
  expect parse("{Int.max_value()}") is none
}

test "a value reads back as it's shown" {
  value = each(0..200)
  expect parse(show(value)) == value
}
