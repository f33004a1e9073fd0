import ./helpers { disputed_breaks, mistakes_of }

fn texts(log: Str) -> List<Text> { split(log).map(line => copy line.text) }

test "a byte-order mark, CR LF and comments are dropped, and blank lines keep their numbers" {
  expect texts("\u{feff}limit 8\r\n\r\n#note\n  end # at last\ngame Match #3\nend\t#")
    == ["limit 8", "", "", "end", "game Match #3", "end"]
}

test "a log is refused at the first line that editors would count differently, and only then" {
  pieces = disputed_breaks + ["", "\n", "\r\n", " ", "\u{a0}", "#", "a"]
  start = each("", "\u{feff}") + each(pieces) + each(pieces)
  for ending in pieces.flat_map(first => pieces.map(second => first + second)) {
    log = start + ending
    agreed = log.trim_suffix("\r").replace("\r\n", "\n")
    disputed = agreed.split('\n')
      .list()
      .find_where(line => disputed_breaks.any(found => line.contains(found)))
    expected = if disputed is some(at) {
      "{at + 1}: there's a line break inside this line: only LF or CR LF can end one"
    } else {
      "no mistakes"
    }

    expect (log, mistakes_of(() => texts(log))) == (log, expected)
  }
}

test "a line that isn't UTF-8 is named" {
  expect split(['a', '\n', 0xff]) fails Mistakes { all: [Mistake { line: some(2), .. }] }
}

test "every line's problem is reported, including words that are left over" {
  var found = List<Mistake>()
  read_each(split("LIMIT 8\nlimit\nlimit 8.2\nlimit 8 9"), (_, edit words) => {
    words.keyword("limit")
    _ = words.points("a limit", points.TeamLimit.of)
  }) catch mistakes {
    found = mistakes.all
  }

  expect found == [
    Mistake { line: 2, message: "expected whole or half points, such as 2.5, but the line ends" },
    Mistake { line: 3, message: "expected whole or half points, such as 2.5, but found '8.2'" },
    Mistake { line: 4, message: "expected the end of the line, but found '9'" },
  ]
}
