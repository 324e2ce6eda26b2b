test "a day of the month doesn't start a range of times" {
  expect parse("March 5 - 7pm", none).times.map(each => each.time.hour) == [19]
}

test "the dates that open a line" {
  dates = each("Sat 5 Oct", "5th, 12th and 19th May 2019", "28 Sept - 2 Oct", "5/3/19")
  expect parse("* {dates} - Fair at 2pm, names by 1 May", none).opening_dates() == dates
  expect parse("Fair on 5 Oct", none).opening_dates() is none
}

test "a line may start with a day that isn't a date" {
  expect parse(each("Sat 12th | Fair", "12th: Fair", "Tuesday - Quiz"), none).starts_with_day()
  expect not parse(each("Sunday School", "1st Wenlow Scouts", "7pm Quiz"), none).starts_with_day()
}
