import ./blocks { Span }

fn doubts_in(text: Str, anchor: PageDate? = none) -> List<Text> {
  block = Block { page: "a.html", line: 1, spans: [Span { text }] }
  read(block, anchor, none).doubts.map(each => "{each.topic.name}: {each.text}: {each.outcome}")
}

test "a full date and a clear time raise no doubt" {
  expect doubts_in("Saturday 5 October 2019 at 7pm") == []
}

test "a year is reported whether it's filled in or not" {
  expect doubts_in("Sat 5 Oct, Sat 6 Oct or 7 Oct", :year(2019)) == [
    "year_filled: Sat 5 Oct: 2019-10-05",
    "year_missing: Sat 6 Oct: the weekday doesn't agree with 2019",
    "year_missing: 7 Oct: no weekday is stated",
  ]
  expect doubts_in("Sat 5 Oct") == ["year_missing: Sat 5 Oct: the page has no date"]
}

test "mistakes and other guesses are reported" {
  expect doubts_in("Fri 5/10/19 or 31 April at 7.30") == [
    "wrong_weekday: Fri 5/10/19: 2019-10-05",
    "date_order: Fri 5/10/19: 2019-10-05",
    "century: Fri 5/10/19: 2019-10-05",
    "no_such_day: 31 April: ",
    "half_of_day: 7.30: 19:30",
  ]
}
