fn day(text: Str) -> Date { Date.parse(text) else panic("it's a day") }
fn clock(text: Str) -> TimeOfDay { TimeOfDay.parse(text) else panic("it's a time") }

test "answers are in capitals or not, with semicolons between several" {
  expect parse(each("ok", "OK", "ok; Ok;")) == []
  expect parse("Notice;PUBLISHED  2010-05-01") == [:kind(:notice), :published(day("2010-05-01"))]
  expect parse("ok; standing") == [:kind(:standing)]
  expect parse("Merge QUIZ-2  quiz-3; Drop") == [:merge("quiz-2"), :merge("quiz-3"), :drop]
}

test "a day or a time has no end unless one follows" {
  expect parse("date 2019-10-08; time 9:30")
    == [:kind(:event), :days(day("2019-10-08"), none), :times(clock("09:30"), none)]
  expect parse("date 2019-10-08 TO 2019-10-08")
    == [:kind(:event), :days(day("2019-10-08"), day("2019-10-08"))]
  expect parse("time 23:30 to 00:45") == [:times(clock("23:30"), clock("00:45"))]
}

test "a title takes the rest of the cell" {
  expect parse("notice; TITLE\u{a0} Fête; All  welcome; standing;")
    == [:kind(:notice), :title("Fête; All  welcome; standing;")]
}

test "anything else is a mistake" {
  expect parse(
    each(";", "yes", "ok ok", "date", "merge", "date 2019-10-08 to", "titles a", "title", "title;a")
  ) fails :unreadable
  expect parse(
    each("date 2019-02-29", "date 8/10/2019", "published 2019-13-01", "published 2019")
  ) fails :no_such_day
  expect parse(
    "time {each("24:00", "19:60", "7pm", "19.45", "19:45:10", ":45", "7", "1:00 to 25:00")}"
  ) fails :no_such_time
  expect parse("date 2019-10-08 to 2019-10-07") fails :backward
}
