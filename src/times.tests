// A guess ends with a question mark.
fn times_in(line: Str) -> List<Text> {
  find(tokens.split(line)).map(each => {
    "{each.time.hour}:{each.time.minute.zero_pad(2)}{if each.is_guessed { "?" } else { "" }}"
  })
}

test "times as people write them" {
  expect times_in("7pm, 7.30 p.m., 10:15AM and 19:45") == ["19:00", "19:30", "10:15", "19:45"]
  expect times_in("12am, 12pm, 12 noon, noon, 08:00") == ["0:00", "12:00", "12:00", "12:00", "8:00"]
}

test "the start of a range takes its half of the day from the end" {
  expect times_in("7-9pm") == ["19:00", "21:00"]
  expect times_in("10.30 to 12 noon") == ["10:30", "12:00"]
  expect times_in("11–2pm") == ["11:00", "14:00"]
  expect times_in("8-12 midnight") == ["20:00", "0:00"]
  expect times_in("7 - 9pm") == ["19:00?", "21:00"]
}

test "a time without am or pm is a guess" {
  expect times_in("at 7.30, 10:30 or 3 o'clock") == ["19:30?", "10:30?", "15:00?"]
}

test "prices, readings, dates and impossible times aren't times" {
  expect times_in("from £7.50, John 3:16, from 5.10.19, £2.50 each, 25:00, 7:61pm, 13am") == []
}

test "a price with no sign can't be told from a time" { expect times_in("2.50 each") == ["14:50?"] }
