// Which announcements are one entry, from the markup to the results.
import ./results { among_fillers, results, sheets }

test "the carols of two years' news pages are two entries" {
  source = "<h3>Carols</h3>On Christmas Eve at 4pm"
  found = results([("news2013.html", source), ("news2019.html", source)])
  expect found.entries.map(entry => entry.published) == ["2013", "2019"]
}

// Each # is the year, and the @ is the announcement.
table Dating | path: Str        | markup: Str {
  day        | "#-12-15.html"   | "@"
  month      | "news-#-12.html" | "@"
  year       | "news#.html"     | "@"
  folder     | "#/news.html"    | "@"
  heading    | "page#x.html"    | "<h1>News #</h1>@"
  dateline   | "news#0.html"    | "<h2>#</h2>@"
}

type Year = Int where 2010 <= it < 2020

fn published_in(pages: [(Dating, Year)], text: Str) -> List<Text> {
  sources = pages.map(
    ((dating, year)) => (
      dating.path.replace("#", "{year}"),
      dating.markup.replace("#", "{year}").replace("@", "<h3>Carols</h3>{text}"),
    )
  )
  results(sources).entries.map(entry => Text((entry.published else "").first_bytes(4)))
}

test "a notice is one entry in each year, and standing information is from its first" (
  one: (Dating, Year),
  other: (Dating, Year),
) {
  if one == other { return }
  years = Set.of([one.1, other.1].sorted().map(year => "{year}")).keys()
  expect published_in([one, other], "On Christmas Eve at 4pm") == years
  expect published_in([one, other], "Practice is every Thursday") == years[..1]
}

test "services under two days that have no month are two entries" {
  source =
    "<h1>Diary</h1><h2>October 2019</h2><p>Sunday 6th<p>Mass at 8am<p>Sunday 13th<p>Mass at 8am"
  expect results([("diary.html", source)]).of("Mass") == ["notice", "notice"]
}

test "talks under two dated headings are two entries, though a lesser heading comes between" {
  days = ["5 October", "2 November"].map(
    day => "<h2>Quiet day, {day} 2019</h2><h3>Morning</h3><h4>Talk</h4>At 10am"
  )
  expect results([("events.html", "<h1>Events</h1>{days.join("")}")]).of("Talk")
    == ["notice", "notice"]
}

// Each # is a day of October 2019, and the @ is what stands under it.
table Above | path: Str    | markup: Str {
  plain     | "diary"      | "<p>#th<p>@"
  line      | "diary"      | "<p>#th - Fair<p>@"
  row       | "diary"      | "<table><tr><td>#th<td>Fair<tr><td><td>@</table>"
  in_month  | "diary"      | "<h2>October 2019</h2><p>Sunday #th<p>@"
  in_sheet  | "2019-09-29" | "<h2>Diary</h2><p>1 October - Fair<p>#th<p>@"
  heading   | "events"     | "<h2>Quiet day, # October 2019</h2><h3>Talk</h3>@"
  outer     | "events"     | "<h2>Quiet day, # October 2019</h2><h3>Morning</h3><h4>Talk</h4>@"
  in_news   | "news"       | "<h2>Quiet day, # October 2019</h2><h3>Morning</h3><h4>Talk</h4>@"
  window    | "a"          | "<title>Concert, # October 2019 (%)</title><p>@"
}

type Day = Int where 4 <= it <= 20

test "an announcement is merged only under the same day, wherever that stands above it" (
  first: Day,
  second: Day,
) {
  for above in Above.all {
    source = above.markup.replace("@", "Prayers at 8am")
    found = among_fillers([
      ("one/{above.path}.html", source.replace("#", "{first}").replace("(%)", "")),
      ("two/{above.path}.html", source.replace("#", "{second}").replace("(%)", ".")),
    ])
    expect "{above.name} {found.of("Prayers").size}"
      == "{above.name} {if first == second { 1 } else { 2 }}"
  }
}

test "a weekday in two weeks' diaries is two days" {
  source = "<h2>Diary</h2><p># October - Fair<p>Tuesday<p>Prayers at 8am"
  expect sheets(source).of("Prayers") == ["notice", "notice"]
}

test "the date of a sheet keeps nothing apart, though a lesser heading comes between" {
  source = "<h1>Harvest, # September 2019</h1><h2>Notices</h2><h3>Church</h3>Open at 9am<h3>#</h3>a"
  expect sheets(source).of("Open") == ["notice x2"]
}

test "nor does the month of a magazine" {
  pages = [("mag-2019-09.html", "September"), ("mag-2019-10.html", "October")].map(
    ((path, month)) => (
      Text(path),
      "<h1>The Link, {month} 2019</h1><h2>News</h2><h3>Church</h3>Open at 9am<h3>{month} rota</h3>5 {month}<h2>Diary</h2>6 {month} - Fair",
    )
  )
  expect results(pages).of("Open") == ["standing x2"]
}

test "a repeat with a dash for its colon is merged" {
  found = results([
    ("2019-09-22.html", "<p>Supper: Saturday 5 October, 7pm"),
    ("2019-09-29.html", "<p>Supper - Saturday 5 October - 7pm"),
  ])
  expect found.of("") == ["event 2019-10-05 19:00 x2"]
}

table Mark  | text: Str {
  space     | " "
  comma     | ", "
  colon     | ": "
  dash      | " - "
  long_dash | " — "
  question  | "? "
  opening   | " ("
  closing   | ") "
  dots      | "… "
  star      | " * "
}

const phrases: [Str] = [
  "Supper",
  "Saturday 5 October 2019",
  "7.30pm",
  "in the hall",
  "can you help",
]

test "repeats are merged whatever marks part their phrases" (one: [Mark; 5], other: [Mark; 5]) {
  texts =
    [one, other].map(marks => List.filled_by(5, at => "{phrases[at]}{marks[at].text}").join(""))
  found =
    results([("2019-09-22.html", texts[0]), ("2019-09-29.html", texts[1].replace("7.30", "7:30"))])
  expect found.of("") == ["event 2019-10-05 19:30 x2"]
}

test "a range is never merged with a list of its two ends" {
  text = each(
    "5#12 October",
    "5th#12th October",
    "5 May#12 May",
    "Sat 5 Oct#Sat 12 Oct",
    "7pm#9pm",
    "7 p.m.#9 p.m.",
    "10am#noon",
    "every Mon#Fri",
    "Mondays#Fridays",
    "June#August",
    "Christmas#Easter",
    "rooms 1#4",
    "£5#£10",
  )
  found = results([
    ("2019-04-21.html", "Closed {text.replace("#", each("-", " - "))}"),
    ("2019-04-28.html", "Closed {text.replace("#", ", ")}"),
  ])
  expect found.entries.size == 2
}

test "an event has one event_day row, though its repeats differ in punctuation" {
  source = "<h2>Diary</h2><p>Sun 6 October - Harvest<p>Evensong at 6pm"
  found = results([("2019-09-22.html", "{source}."), ("2019-09-29.html", "{source}!<p>Hello")])
  expect found.texts_of("event_day") == ["Evensong at 6pm."] and found.place_count("event_day") == 2
}

// Each gives its Evensong an `event_day` guess. The # is where a repeat may differ.
const doubted_days: [Str] = [
  "<p>Set up Fri 4 Oct# Evensong Sat 5 Oct at 6pm",
  "<h2>Diary</h2><p>Sun# 6 October - Harvest<p>Evensong at 6pm",
  "<h2>Diary</h2><p>Sun 6 October - Harvest<p>Evensong# at 6pm",
  "<h2>Diary</h2><h3>5 October 2019</h3><p>Sun# 6 October - Harvest<p>Evensong# at 6pm",
]

test "the guesses about an event's day are one row, which names each of its pages" {
  source = each(doubted_days)
  found = results([
    ("2019-09-22.html", "<p>A{source.replace("#", ",")}<hr>a"),
    ("2019-09-29.html", "<p>B{source.replace("#", each(",", ".", ""))}<hr>b"),
  ])
  expect found.of("Evensong").size == 1
  expect found.texts_of("event_day").size == 1 and found.place_count("event_day") == 2
}

test "a quiz in a fortnight, on two weeks' sheets, is two notices" {
  sheet = "<h1>Notices for Sunday # September 2019</h1><p>Flowers by #.<p>@<p>Coffee by #."
  found = sheets(sheet.replace("@", "Quiz in a fortnight."))
  expect found.of("Quiz") == ["notice", "notice"] and found.rows.size == 11
}

const counts: [Str] = [
  "a", "one", "two", "three", "four", "five", "six", "seven", "eight", "nine", "Ten", "2", "100",
]

type Count = Int where 0 <= it < counts.size

table Unit | text: Str {
  day      | "day"
  days     | "days' time"
  week     | "week"
  weeks    | "WEEKS"
}

// The @ says when the quiz is.
const quizzes: [Str] = [
  "<p>Quiz @.",
  "<p>Our monthly quiz is @.",
  "<h3>Quiz @</h3>Come",
  "<h2>Diary</h2><p>5 October 2019 - Fair<p>Quiz @ at 7pm",
]

test "a day that's counted from the issue is treated as next week is" (count: Count, unit: Unit) {
  for quiz in quizzes {
    found = ["next week", "in a fortnight", "In {counts[count]} {unit.text}"].map(
      when => sheets(quiz.replace("@", when)).entries.map(one => (one.kind, one.sources.size))
    )
    expect found[1] == found[0] and found[2] == found[0]
  }
}

test "a length of time is no day" {
  text = each("for two weeks", "in the week", "in 2 rooms", "in ten minutes", "lasts a fortnight")
  expect sheets("<p>Quiz {text}.").of("Quiz") == ["notice x2"]
}

test "what stands under the morning and the evening of one day is two entries" {
  parts = ["morning", "evening"].map(part => "<h2>Sunday {part}, 6 October 2019</h2><p>Communion")
  expect results([(each("services.html", "diary.html"), parts.join(""))]).of("Communion").size == 2
}

test "on the pages of two years, only what's regular is merged" {
  both =
    "<h1>News</h1><h3>Carols</h3><p>On Christmas Eve at 4pm.<h3>Choir</h3><p>Every Thursday at 7pm."
  found = results([
    ("news2013.html", "{both}<h3>Roof</h3><p>It leaks."),
    ("news2019.html", "{both}<h3>Bells</h3><p>They are back."),
  ])
  expect found.of("Carols") == ["notice", "notice"] and found.of("Choir") == ["standing x2"]
  expect found.totals() == (4, 0, 1, 8)
}
