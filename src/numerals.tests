import sim

fn long_way(text: Str) -> Ratio {
  (is_negative, rest) = split_sign(text)
  if is_negative { parse_any(rest).negated() } else { parse_any(rest) }
}

fn expect_same_as_long_way(text: Str) {
  expected = long_way(text) catch problem {
    expect parse(text) fails found and found == problem
    return
  }

  expect parse(text).compare(expected) == 0
}

test "a short decimal keeps its instrument's denominator" {
  expect parse("-25.40") == Ratio { top: -2540, bottom: 100 }
  expect parse("+7") == Ratio { top: 7, bottom: 1 }
}

test "every short text is read as the long way reads it" {
  pieces = ["", "-", "+", ".", "0", "9", "e", "/", ":"]
  start = each("", "-", "+", ".", "0", "9")
  for a in pieces {
    for b in pieces {
      for c in pieces { expect_same_as_long_way("{start}{a}{b}{c}") }
    }
  }
}

test "any decimal is read as the long way reads it, even with a stray character" (has_stray: Bool) {
  var text = ""
  for _ in 0..Sim.below(22) { text.add(sim.one_of(["0", "1", "5", "9", "9"])) }
  text.insert(Sim.below(text.size + 1), sim.one_of([".", ".", ""]))
  if has_stray {
    text.insert(Sim.below(text.size + 1), sim.one_of([".", "-", "/", ":", "E", "µ"]))
  }

  expect_same_as_long_way(sim.one_of(["", "-", "+"]) + text)
}
