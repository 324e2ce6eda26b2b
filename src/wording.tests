fn line_of(text: Str) -> Line { lines.parse(text, none) }

fn is_relative(text: Str) -> Bool { has_relative_day(line_of(text), recurs(line_of(text))) }

test "case, spacing and punctuation are no part of the wording, except inside a number" {
  expect normalized(line_of("Tea,  and CAKE!")) == normalized(line_of("Tea and cake."))
  expect normalized(line_of("at 1.15")) != normalized(line_of("at 11.5"))
  expect normalized(line_of("on 5, 12")) != normalized(line_of("on 5-12"))
}

test "regular things" {
  text = each(
    "Choir every Thursday",
    "Tuesdays at 10am",
    "Open Mon-Fri",
    "The last Sunday of the month",
    "Mass times: Sunday 10am",
  )
  expect recurs(line_of(text)) and not is_relative(text)
}

test "days that depend on when they're read" {
  expect is_relative(
    each(
      "No Mass tomorrow",
      "Coffee Tuesday 10am",
      "Away next week",
      "The weekly talk is off on Friday",
      "Meet on the 12th.",
    )
  )
}

test "days that don't" {
  text = each(
    "This Saturday, 5th October",
    "Sunday School needs help",
    "Good Friday walk",
    "Our 12th anniversary",
    "Tickets £5 each",
  )
  expect not is_relative(text) and not recurs(line_of(text))
}
