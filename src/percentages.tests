import ./syntax { mistake_in }

test "a percentage needs its sign" {
  var reader = Reader("95% 0.95")
  expect parse_percentage(edit reader) == Percentage.whole(95)
  expect parse_percentage(edit reader) fails Mistake { at: 8, .. }
}

test "each percentage is accepted just within its own range" (drawn: u8, places: u64) {
  for whole in [0, 1, 99, 100, 101, Int(drawn), Int.max_value()] {
    for fraction in ["", ".0", ".{places}", ".{"0".repeat(30)}1", ".{"9".repeat(30)}"] {
      number = "{whole}{fraction}"
      is_whole = fraction.chars.all(c => c is '.' | '0')
      for scope in ["", " per sowing"] {
        for before in ["", "line A "] {
          refusal = "{before.size}: the confidence has to be at least 1% and below 100%"
          expected: Text = if 1 <= whole <= 99 { "no mistake" } else { refusal }
          expect mistake_in("{before}confidence {number}%{scope}") == expected
        }
      }

      for setting in ["germination", "doubling"] {
        expected: Text = if whole == 0 and is_whole {
          "0: the {setting} has to be above 0%"
        } else if whole < 100 or (whole == 100 and is_whole) {
          "no mistake"
        } else {
          "{setting.size + 1}: expected a percentage from 0% to 100%, but found '{number}'"
        }

        expect mistake_in("{setting} {number}%") == expected
      }
    }
  }
}

test "a confidence that isn't a plain decimal is refused at the word" {
  word = each("high", "-5", ".5", "5.", "1e2")
  expect mistake_in("confidence {word}%")
    == "11: expected a percentage from 0% to 100%, but found '{word}'"
}

test "a number that's over 100 is reported before its missing sign, and 0 after it" {
  expect mistake_in("germination 101")
    == "12: expected a percentage from 0% to 100%, but found '101'"
  expect mistake_in("germination 0") == "13: expected '%', but found the end of the file"
}
