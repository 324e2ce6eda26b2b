import ./results { date_of }

fn read_on(page: Str, weekday: Weekday, day: time.Day, month: time.Month) -> Reading {
  read(WrittenDate { weekday, day, month }, :day(date_of(page)))
}

test "a year is filled in when the weekday agrees" {
  expect read_on("2019-09-22", 6, 5, 10) == :year_filled(date_of("2019-10-05"))
  expect read_on("2019-01-06", 6, 5, 10) == :year_filled(date_of("2019-10-05"))
  expect read_on("2020-02-02", 6, 29, 2) == :year_filled(date_of("2020-02-29"))
}

test "the year turns between a page and its date" {
  expect read_on("2019-12-22", 7, 5, 1) == :year_filled(date_of("2020-01-05"))
  expect read_on("2020-01-05", 2, 24, 12) == :year_filled(date_of("2019-12-24"))
}

test "a weekday that was copied from last year's page fills in nothing" {
  expect read_on("2019-12-22", 6, 5, 1) == :weekday_disagrees
  expect read_on("2019-09-22", 5, 5, 10) == :weekday_disagrees
}

test "both the weekday and the page's date are needed" {
  expect read(WrittenDate { day: 5, month: 10 }, :year(2019)) == :no_weekday
  expect read(WrittenDate { weekday: 6, day: 5, month: 10 }, none) == :no_page_date
}

test "a page that gives only its year means that year" {
  christmas_eve = WrittenDate { weekday: 2, day: 24, month: 12 }
  expect read(christmas_eve, :year(2019)) == :year_filled(date_of("2019-12-24"))
  expect read(christmas_eve, :year(2020)) == :weekday_disagrees
}

test "a stated year is kept, even against the weekday" {
  expect read(WrittenDate { weekday: 5, day: 5, month: 10, year: 2019 }, :year(2018))
    == :stated_with_wrong_weekday(date_of("2019-10-05"))
}

test "days that don't exist, and the ends of the calendar" {
  expect read_on("2019-04-01", 3, 31, 4) == :no_such_day
  expect read(WrittenDate { day: 29, month: 2, year: 2019 }, none) == :no_such_day
  expect read_on("9999-12-31", each(1..=7), 1, 1) == :weekday_disagrees
}
