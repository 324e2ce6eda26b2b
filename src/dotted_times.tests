// Times such as "7.30", with no am, pm or "at", from the markup to the results.
import ./lines
import ./results { Results, notices_for, parish }

test "a concert at 7.30 under two Saturdays is two events" {
  days = [5, 12].map(day => "<h2>Saturday {day} October 2019</h2><p>Concert, 7.30 in the hall.</p>")
  found = parish([("news.html", "<h1>News</h1>{days.join("")}")])
  expect found.of("Concert") == ["event 2019-10-05 19:30", "event 2019-10-12 19:30"]
  expect found.totals() == (0, 2, 1, 9)
}

test "a time with a point starts its event, and keeps a notice from growing" {
  supper = "<p><b>Supper:</b> Saturday 5 October at 7pm."
  first = "{notices_for(15)}<p>Flowers by Ann.{supper}<p>A scarf was found."
  second = "{notices_for(22)}<p>Flowers by Bob.{supper} Now starts 7.30.<p>The gate is mended."
  diary = """
    <h1>Diary</h1>
    <p>Saturday 19 October 2019 - Fair 10.00 - 12.30, lunch at 1pm</p>
    <p>Saturday 26 October 2019, 19.30 Concert</p>
    <p>Wednesday 30 October 2019 - Tea, tickets £7.50</p>
    <p>Thursday 31 October 2019 - Study of Luke 10.30</p>
    """
  found = parish([
    ("notices/2019-09-15.html", first),
    ("notices/2019-09-22.html", second),
    ("diary.html", diary),
  ])
  expect found.of("Supper") == ["event 2019-10-05 19:00", "event 2019-10-05 19:00"]
  expect found.of("October 2019")
    == ["event 2019-10-19 10:00", "event 2019-10-26 19:30", "event 2019-10-30", "event 2019-10-31"]
  expect found.entries.filter_map(entry => entry.end_time) == ["12:30"]
  expect found.texts_of("event_time").has("Saturday 26 October 2019, 19.30 Concert")
  expect found.totals() == (4, 6, 1, 21)
}

// The # is a time, and the % is another.
const phrases: [Str] = [
  "Concert, # in the hall",
  "# Concert",
  "Concert #.",
  "Concert (#)",
  "Fair # - %",
  "Fair #-%, lunch at 1pm",
  "Mass #,%",
  "Doors # for 9pm",
  "Tea £2.50 #",
  "Study of Luke 10:25, #",
  "Study of Luke #-%; 20:10",
  "Choir every Friday #",
  "Concert # March 5",
  "Tuesday October 1, # Choir",
]

// The @ is the phrase, and the # is the day of a Sunday in September.
table Place | path: Str        | markup: Str {
  sheet     | "2019-09-#.html" | "<h1>Notices</h1><p>House #<p>@"
  dated     | "2019-09-#.html" | "<h1>Notices</h1><p>House #<p>5 October 2019, @"
  this_week | "2019-09-#.html" | "<h1>Notices</h1><p>House #<h2>This week</h2><p>@"
  news      | "news#.html"     | "<h1>News</h1><h2># October 2019</h2><p>@"
  diary     | "diary#.html"    | "<h1>Diary</h1><p># October 2019 - Feast<p>@"
  row       | "diary#.html"    | "<table><tr><td># October 2019<td>@</table>"
}

type Phrase = Int where 0 <= it < phrases.size
type Hour = Int where 0 <= it <= 25
type Minute = Int where 0 <= it <= 61
data Figure { hour: Hour, minute: Minute, is_padded: Bool }

fn Figure.text(self, mark: Str) -> Text {
  "{@hour.zero_pad(if @is_padded { 2 } else { 1 })}{mark}{@minute.zero_pad(2)}"
}

fn Figure.is_time(self) -> Bool { @hour < 24 and @minute < 60 }

fn on_two_pages(place: Place, text: Str) -> Results {
  pages = ["15", "22"].map(
    day => (place.path.replace("#", day), place.markup.replace("#", day).replace("@", text))
  )
  parish(pages)
}

fn Results.schedules(self) -> List<Text> {
  @entries.map(entry => {
    when = [entry.date?.text(), entry.time, entry.end_time].filter_map(part => part)
    "{entry.id} {entry.kind.name} {when} x{entry.sources.size}"
  })
}

test "a time is read alike with a point and a colon, and with a point is always a guess" (
  phrase: Phrase,
  place: Place,
  first: Figure,
  second: Figure,
) {
  found = [".", ":"].map(mark => {
    // Only a time is written both ways. Any other number before a start may make that a guess.
    figures = [first, second].map(each => each.text(if each.is_time() { mark } else { ":" }))
    text = phrases[phrase].replace("#", figures[0]).replace("%", figures[1])
    on_two_pages(place, text.replace("20:10", "20{mark}10"))
  })

  (dotted, plain) = (found[0], found[1])
  expect dotted.schedules() == plain.schedules()
  for entry in plain.entries {
    (topics, usual) = (dotted.topics_of(entry.id), plain.topics_of(entry.id))
    if entry.time is none or usual.has("half_of_day") or usual.has("event_time") {
      expect topics == usual
    } else if entry.time != "13:00" and entry.time != "21:00" {  // Those are in the phrases.
      expect topics.sorted() == (usual + ["event_time"]).sorted()
    }
  }
}

test "a figure with a point is a time just if a clock can show it" (figure: Figure) {
  expect lines.parse("Mass {figure.text(".")}", none).times.is_empty() != figure.is_time()
}

test "a start after a figure that's no time has the same rows either way" {
  before = each("24.00,", "Luke 10.25, ")
  found = [".", ":"].map(mark => on_two_pages(:row, "Mass {before}1{mark}00"))
  expect found[0].rows.map(row => row.finding.topic) == found[1].rows.map(row => row.finding.topic)
}

test "a sum, a reading, a date or a longer figure has no time in it" (figure: Figure) {
  others = [
    "£#", "£ #", "#€", "£#-#", "#%", "Luke #", "1 Sam. #", "Luke 9.51-#; #", "#.19", "#.2019",
    "1.#", "1:#", "2019.#", "#5", "10#", "10.1.#",
  ]
  for other in others {
    expect lines.parse("Study {other.replace("#", figure.text("."))}", none).times == []
  }
}

test "a start that says at, am or pm is no more of a guess for its point" {
  text = each("at 19.30", "from 19.30 - 21.00", "7.30pm", "7.30-9pm")
  found = parish([("diary.html", "26 October 2019 - Concert {text}")])
  expect found.of("Concert") == ["event 2019-10-26 19:30"] and found.place_count("event_time") == 0
}
