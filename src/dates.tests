// Shows each date as weekday/day/month/year, with a question mark for each guess.
fn dates_in(line: Str, order: Order? = none) -> List<Text> {
  find(tokens.split(line), order).map(each => {
    date = each.written
    guesses = [each.is_order_guessed, each.is_century_guessed].count(is_guessed => is_guessed)
    "{date.weekday else 0}/{date.day}/{date.month}/{date.year else 0}{"?".repeat(guesses)}"
  })
}

test "dates in words" {
  line = each(
    "Saturday 5th October 2019",
    "on Sat. 5 Oct, 2019.",
    "SATURDAY THE 5TH OF OCTOBER 2019",
    "Saturday, October 5th, 2019",
    "Sat Oct. 5 2019",
    "Sat | 5-Oct-2019",
  )
  expect dates_in(line) == ["6/5/10/2019"]
}

test "a time beside a date is no part of it" {
  expect dates_in(each("5 March 10am", "10.30am March 5", "March 5, 7pm", "March 5 - 7pm"))
    == ["0/5/3/0"]
  expect dates_in("5 March 1930 hrs") == ["0/5/3/0"]
  expect dates_in("in March 10am") == []
}

test "several days share a month, and a range shares its year" {
  expect dates_in("5th, 12th and 19th March") == ["0/5/3/0", "0/12/3/0", "0/19/3/0"]
  expect dates_in("Fri 4 – Sun 6 October 2019") == ["5/4/10/2019", "7/6/10/2019"]
  expect dates_in("October 4-6, 2019") == ["0/4/10/2019", "0/6/10/2019"]
  expect dates_in("28 Sept to 2 Oct 2019") == ["0/28/9/2019", "0/2/10/2019"]
  expect dates_in("28 Dec to 2 Jan 2020") == ["0/28/12/0", "0/2/1/2020"]
  expect dates_in("5 March until 2 Oct 2020") == ["0/5/3/0", "0/2/10/2020"]
  expect dates_in("Lent 3 - 24 March") == ["0/24/3/0"]
}

test "dates in figures" {
  expect dates_in("2019-03-05, 25.3.2019, 3/3/2019") == ["0/5/3/2019", "0/25/3/2019", "0/3/3/2019"]
  expect dates_in("5/3/2019, Tue 5/3, 25/3/98") == ["0/5/3/2019?", "2/5/3/0?", "0/25/3/1998?"]
  expect dates_in("5/3/2019", :day_first) == ["0/5/3/2019"]
  expect dates_in("5/3/2019", :month_first) == ["0/3/5/2019"]
  expect dates_in("3/25/2019", :day_first) == ["0/25/3/2019?"]
}

test "other numbers aren't dates" {
  expect dates_in("1/2 price, 01234-567-890, 40-47-84, 10.1.2.30, all 5 may come, March 2019") == []
}
