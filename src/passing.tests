// Repeats that go on after one of their dates has passed, from the markup to the results.
import time { Date }
import ./results { Results, day_in, notices_for, parish }

test "a supper is one event, before its deadline and after it" {
  supper = "<h3>Supper</h3><p>Saturday 19 October at 7pm. Book by 25 September.</p>"
  found = parish([
    ("notices/2019-09-15.html", "{notices_for(15)}<p>Flowers by Ann.</p>{supper}"),
    ("notices/2019-09-22.html", "{notices_for(22)}<p>Flowers by Bob.</p>{supper}"),
    ("notices/2019-09-29.html", "{notices_for(29)}<p>Flowers by Cal.</p>{supper}"),
  ])
  expect found.of("Supper") == ["event 2019-10-19 19:00 x3"] and found.totals() == (3, 1, 1, 12)
}

const months: [Str] = [
  "Jan", "Feb", "Mar", "Apr", "May", "Jun", "Jul", "Aug", "Sep", "Oct", "Nov", "Dec",
]

fn without_year(date: Date) -> Text { "{date.day} {months[date.month - 1]}" }
fn in_full(date: Date) -> Text { "{without_year(date)} {date.year}" }

// Each text is on the sheet of that many weeks after 1 September 2019.
fn on_sheets(issues: [(Int, Text)]) -> Results {
  pages = issues.map(
    ((week, text)) => ("{day_in(week)}.html", "<h1>Notices</h1><p>Flowers from house {week}.{text}")
  )
  parish(pages)
}

// The # is a date whose year is known, and the @ is one that has no year.
table Wording | markup: Str {
  deadline    | "<h3>Supper</h3>On # at 7pm. Book by @."
  first       | "<h3>Supper</h3>Names by @ for # at 7pm."
  second_day  | "<h3>Supper</h3>On # at 7pm, and again on @."
  range       | "<h3>Supper</h3>From # to @."
  above       | "<h2>Diary</h2><p># - Fair<p>Supper at 7pm: book by @."
}

fn Wording.text(self, known: Date, other: Date) -> Text {
  @markup.replace("#", in_full(known)).replace("@", without_year(other))
}

type Week = Int where 0 <= it <= 26
type Weekday = Int where 0 <= it < 7
type AnyWeek = Int where -300 <= it <= 100
type Weeks = List<Week> where 1 <= it.size <= 6

test "repeats that share a full date are one entry, whenever another date passes" (
  weeks: Weeks,
  known: AnyWeek,
  other: (Week, Weekday),
  wording: Wording,
) {
  text = wording.text(day_in(known, 6), day_in(other.0, other.1))
  found = on_sheets(Set.of(weeks).keys().map(week => (week, copy text)))
  expect found.of("Supper").size == 1
}

test "so are those that are far apart, while their full date is still to come" (other: Week) {
  text = Wording.deadline.text(day_in(60), day_in(other, 3))
  expect on_sheets([(0, text), (50, text)]).of("Supper").size == 1
}

test "a date that's long past doesn't make one of two years' announcements" (
  first: Week,
  other: (Week, Weekday),
) {
  text = "<h3>Supper</h3>On {without_year(day_in(other.0, other.1))} at 7pm, as since 3 May 2015."
  expect on_sheets([(first - 27, text), (first + 26, text)]).of("Supper").size == 2
}

test "with no full date, a day that has passed may be next year's" {
  text = "<h3>Supper</h3>19 October at 7pm. Book by 25 September."
  expect on_sheets([(3, text), (4, text)]).of("Supper").size == 2
}

test "a notice may grow as its deadline passes" {
  text = "<h3>Supper</h3>Saturday 19 October at 7pm. Book by 25 September."
  expect on_sheets([(3, text), (4, "{text} Do come!")]).of("Supper")
    == ["event 2019-10-19 19:00 x2"]
}

test "the full date may be one that it stands under, and doesn't show" {
  text = "<h2>Diary</h2><p>Saturday 19 October - Fair<p>Stalls: book by 25 September."
  expect on_sheets([(3, text), (4, text)]).of("Stalls") == ["notice x2"]
}
