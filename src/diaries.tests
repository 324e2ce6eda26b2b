// The diaries of weekly sheets and of news pages, from the markup to the results.
import ./results { Pages, Results, results, sheets }

const two_dates = "<p>Saturday 5 October - Harvest Supper, 7pm<p>Saturday 12 October - Quiz, 7.30pm"

test "the diary of sheets that are headed by a bare date is imported once" {
  found = sheets("<h1>Sunday # September 2019</h1><p>Flowers from house #<h2>Diary</h2>{two_dates}")
  expect found.of("October") == ["event 2019-10-05 19:00 x2", "event 2019-10-12 19:30 x2"]
  expect found.of("September") == [] and found.rows.size == 13
  expect found.entries.flat_map(entry => entry.dates_mentioned).all(date => date.month == 10)
}

test "a sheet's date is the day of its services, and not of its diary" {
  source = """
    <h1>Sunday # September 2019</h1><p>8am Holy Communion
    <h2>Diary</h2><p>Send dates to the office.
    <table>
    <tr><td>Sat 5 Oct<td>Coffee morning<td>10am
    <tr><td><td>Quiz<td>7.30pm
    <tr><td>Sat 12 Oct<td>Walk<td>10am
    </table>
    """
  found = sheets(source)
  expect found.of("") == [
    "event 2019-09-22 08:00",
    "notice x2",
    "event 2019-10-05 10:00 x2",
    "event 2019-10-05 19:30 x2",
    "event 2019-10-12 10:00 x2",
    "event 2019-09-29 08:00",
  ]
  expect found.rows.size == 19
}

test "a date heading in a diary counts, even if it's the sheet's own day" {
  days = "<h3>Sunday # September</h3><p>Evensong at 6pm<h3>Sunday 6 October</h3><p>Evensong at 6pm"
  found = sheets("<h1>Sunday # September 2019</h1><p>Flowers from house #<h2>Diary</h2>{days}")
  expect found.of("Evensong")
    == ["event 2019-09-22 18:00", "event 2019-10-06 18:00 x2", "event 2019-09-29 18:00"]
  expect found.rows.size == 17
}

// A news page with a heading for each of two Sundays. Each # is the day.
fn news(week: Str) -> Results {
  results([("news.html", "<h1>News</h1>{week.replace("#", "15")}{week.replace("#", "22")}")])
}

test "a diary in news ends at the next week's date" {
  found = news("<h2>Sunday # September 2019</h2><p>Flowers from house #<h3>Diary</h3>{two_dates}")
  expect found.of("")
    == ["notice", "event 2019-10-05 19:00 x2", "event 2019-10-12 19:30 x2", "notice"]
  expect found.entries.filter_map(entry => entry.published)
    == ["2019-09-15", "2019-09-15", "2019-09-15", "2019-09-22"]
  expect found.rows.size == 12
}

test "in a sheet's diary, a date is enough to make an event" {
  source = """
    <h1>Notices</h1><p>The rota changes on Sunday 20 October.
    <h2>Dates for your diary</h2><p>Sunday 13 October - Gift day<p>Friday 1 November - All Saints
    """
  found = results([("2019-09-15.html", source)])
  expect found.of("") == ["notice", "event 2019-10-13", "event 2019-11-01"]
  expect found.place_count("kind") == 1 and found.rows.size == 10
}

// The test below writes three weeks' diaries out in many ways, and expects to get one diary back.

type Few = Int where 0 <= it < 3
data Listed { day: Few, talk: Few }

// Over a single date, "Autumn" would be the title of an entry and not the heading of a list.
const always_listed: List<Listed> = [Listed { day: 1, talk: 0 }, Listed { day: 2, talk: 0 }]

// The first is also the date of the second week.
const diary_days: List<(Text, Text)> = [
  ("Sunday 22 September", "2019-09-22"),
  ("Saturday 5 October", "2019-10-05"),
  ("Sunday 6 October", "2019-10-06"),
]

// Each # is the week's day of September.
table Head    | markup: Str {
  notices_for | "<h1>Notices for Sunday # September 2019</h1>"
  heading     | "<h1>Sunday # September 2019</h1>"
  no_weekday  | "<h2># September 2019</h2>"
  bold        | "<p><b>Sunday # September 2019</b>"
  plain       | "<p>Sunday # September 2019"
  trinity     | "<h1>Sunday # September 2019 - Trinity</h1>"
  harvest     | "<h1>Sunday # September 2019 - Harvest</h1>"
  bold_name   | "<p><b>Sunday # September 2019 - St Matthew</b>"
  plain_name  | "<p>Sunday # September 2019 - St Matthew"
  name_first  | "<h1>Harvest, Sunday # September 2019</h1>"
  under_name  | "<h1>Trinity #</h1><h2>Sunday # September 2019</h2>"
  this_week   | "<h1>This week: Sunday # September 2019</h1>"
}

table Filing | path: Str {
  dated      | "2019-09-#.html"
  by_month   | "2019/09/week#.html"
  undated    | "week#.html"
}

table Title | markup: Str {
  diary     | "<h2>Diary</h2>"
  bold      | "<p><b>Dates for your diary</b>"
  divided   | "<h2>Our diary</h2><h3>Autumn</h3>"
}

// The # is the day, and the @ is the talk.
table Layout | markup: Str {
  lines      | "<p># - @ at 7pm"
  rows       | "<table><tr><td>#<td>Mass<td>9am<tr><td><td>7pm<td>@</table>"
  headings   | "<h5>#</h5><p>@ at 7pm"
  titled     | "<p><b>#</b><p><b>@</b><br>At 7pm"
}

test "each event of a diary is imported once, however its weeks are headed" (
  weeks: [List<Listed>; 3],
  head: Head,
  filing: Filing,
  title: Title,
  layout: Layout,
) {
  // A date heading that's more prominent than a diary's own heading isn't in the diary.
  if title is :bold and layout is :headings { return }

  var pages: Pages = [], weeks_of = Map<Listed, List<Text>>()
  for week, drawn in weeks {
    sunday = "{15 + 7 * week}"
    var source = "{head.markup.replace("#", sunday)}<p>Flowers from house {sunday}.{title.markup}"
    for listed in drawn + always_listed {
      source.add(
        layout.markup.replace("#", diary_days[listed.day].0).replace("@", "Talk {listed.talk}")
      )
      weeks_of.get_or_insert(listed, []).push("2019-09-{sunday}")
    }

    pages.push((filing.path.replace("#", sunday), source))
  }

  found = results(pages)
  talks = found.entries.filter(entry => entry.title.contains("Talk"))
  expect talks.size == weeks_of.size
  for at, (listed, published) in weeks_of.map((listed, all) => (copy listed, copy all)) {
    talk = talks[at]
    expect talk.title.contains("Talk {listed.talk}") and talk.kind is :event
    expect talk.date?.text() == diary_days[listed.day].1 and talk.time == "19:00"
    expect talk.dates_mentioned.map(date => date.text()) == [diary_days[listed.day].1]
    expect not talk.html.contains("September 2019")
    expect talk.sources.filter_map(source => source.published) == published
  }
}

test "what has no date in a diary is one notice, however its weeks are headed" {
  (head, filing, title) = (each(Head.all), each(Filing.all), each(Title.all))
  source =
    "{head.markup}<p>Flowers from house #.{title.markup}<p>Send dates.<p>Tea at 4pm{two_dates}"
  found = sheets(source, filing.path)
  expect found.of("Send dates") == ["notice x2"] and found.of("Tea") == ["notice x2"]
  expect sheets(source.replace("Tea at 4pm", "4pm Tea"), filing.path)
    .of("Tea")
    .all(tea => tea.starts_with("notice"))
}

// Each # is the week's day of September.
table Week | date: Str                                    | diary: Str {
  lesser   | "<h2>Sunday # September 2019</h2>"           | "<h3>Diary</h3>"
  bold     | "<h3>Sunday # September 2019</h3>"           | "<p><b>Dates for your diary</b>"
  bare     | "<h2># September 2019</h2>"                  | "<h3>What's on</h3>"
  trinity  | "<h2>Sunday # September 2019 - Trinity</h2>" | "<h3>Diary</h3>"
  harvest  | "<h2>Sunday # September 2019 - Harvest</h2>" | "<h3>Diary</h3>"
  notices  | "<h2>Notices for # September 2019</h2>"      | "<h2>Diary</h2>"
}

table Page | path: Str              | top: Str {
  news     | "news.html"            | "<h1>News</h1>"
  untitled | "weekly.html"          | ""
  home     | "index.html"           | "<h1>Welcome</h1><p>Hello<h1>Latest news</h1>"
  stamped  | "news.html"            | "<h1>News</h1><p>Last updated 3 May 2021"
  dated    | "news-2019-09-15.html" | "<h1>News</h1>"
}

test "a diary changes nothing else in its week, and is published with it" (
  weeks: [List<Listed>; 3],
  style: Week,
  page: Page,
  layout: Layout,
  is_newest_first: Bool,
  is_divided: Bool,
) {
  // A date heading that's more prominent than a diary's own heading isn't in the diary.
  if style is :bold and layout is :headings { return }

  // Each line of the page after the first is a week.
  var lines = List<Text>(), sundays = List<Text>(), talks = Set<Listed>()
  for week, drawn in weeks {
    sunday = "{if is_newest_first { 29 - 7 * week } else { 15 + 7 * week }}"
    var source = style.date.replace("#", sunday)
    source.add("<p>Flowers from house {sunday}.<p>Helpers wanted.{style.diary}<p>Send dates.")
    if is_divided and style is not :bold { source.add("<h4>Autumn</h4>") }
    for listed in drawn + always_listed {
      source.add(
        layout.markup.replace("#", diary_days[listed.day].0).replace("@", "Talk {listed.talk}")
      )
      talks.add(listed)
    }

    lines.push(source)
    sundays.push("2019-09-{sunday}")
  }

  found = results([(page.path, "{page.top}\n{lines.join("\n")}")])
  expect found.of("Flowers") == ["notice", "notice", "notice"]
  expect found.of("Helpers") == ["notice x3"] and found.of("Send dates") == ["notice x3"]
  expect found.of("Talk").size == talks.size
  for entry in found.entries.filter(entry => entry.sources[0].first_line > 1) {
    expect not entry.html.contains("September 2019")
    expect entry.sources.all(source => source.published == sundays[source.first_line - 2])
  }
}

test "weeks that are no more prominent than their diaries keep their titled notices" {
  week = "<h3>Sunday # September 2019</h3><h3>Flowers</h3>House #<h3>Diary</h3>{two_dates}"
  found = news(week)
  expect found.of("")
    == ["notice", "event 2019-10-05 19:00 x2", "event 2019-10-12 19:30 x2", "notice"]
  expect found.entries[1].sources.filter_map(source => source.published)
    == ["2019-09-15", "2019-09-22"]
}

test "after a diary, its sheet's or its week's date holds again" {
  diary = "<h3>Diary</h3><h4>Sunday 6 October</h4>Mass #"
  found = news("<h2>Sunday # September 2019</h2>{diary}<h3>Flowers</h3>House #<h3>Choir</h3>At 6pm")
  expect found.of("Flowers") == ["notice", "notice"] and found.of("Choir") == ["notice", "notice"]
  expect found.entries
      .filter(entry => entry.title == "Flowers")
      .filter_map(entry => entry.published)
    == ["2019-09-15", "2019-09-22"]
}

test "a week's date that has no year is a guess for its diary too" {
  found = results([("news2019.html", "<h1>News</h1><h2>Sunday 15 September</h2><h3>Diary</h3>Tea")])
  expect found.entries[0].published == "2019-09-15" and found.place_count("year_filled") == 1
}

test "a list of events under one day stays on that day" {
  (path, top) =
    each(("a.html", "<h1>Services</h1>"), ("a.html", ""), ("2019-09-15.html", "<h1>Notices</h1>"))
  days = ["5", "12"].map(day => "<h2>Saturday {day} October 2019</h2><h3>Events</h3>Quiz at 7pm")
  expect results([(path, "{top}{days.join("")}")]).of("Quiz")
    == ["event 2019-10-05 19:00", "event 2019-10-12 19:00"]
}

test "a sheet that's filed before its Sunday is still that Sunday's sheet" {
  source = "<h1>Sunday # September 2019</h1><p>House #<p>Helpers wanted<h2>Diary</h2>{two_dates}"
  found = results([
    ("2019-09-13.html", source.replace("#", "15")),
    ("2019-09-20.html", source.replace("#", "22")),
  ])
  expect found.of("")
    == ["notice", "notice x2", "event 2019-10-05 19:00 x2", "event 2019-10-12 19:30 x2", "notice"]
}

table Place | path: Str         | top: Str {
  page      | "diary.html"      | "<h1>Diary</h1>"
  sheet     | "2019-09-15.html" | "<h1>Notices</h1><p>Hello<h2>Dates for your diary</h2>"
  named     | "2019-09-15.html" | "<h1>Notices</h1><p>Hello<h2>St Mary's diary</h2>"
  news      | "news.html"       | "<h1>News</h1><p>Hello<h2>Diary</h2>"
  week      | "news.html"       | "<h1>News</h1><h2>Sunday 15 September 2019</h2>Hi<h3>Diary</h3>"
  home      | "index.html"      | "<h1>Welcome</h1><p>Hello<h2>Forthcoming events</h2>"
  headless  | "2019-09-15.html" | "<h1>Notices</h1><p>Hello"
}

// The # is the day, and the @ is what's on.
table Style | markup: Str {
  line      | "<p># - @"
  item      | "<li>#: @"
  row       | "<table><tr><td>#<td>@</table>"
  bold      | "<p><b># - @</b>"
  heading   | "<h4># - @</h4>"
}

table Happening | words: Str               | time: Str {
  plain         | "Gift day"               | ""
  gathering     | "Concert"                | ""
  timed         | "Vigil at 7pm"           | " 19:00"
  thanks        | "Thanks to the choir"    | ""
  regular       | "Monthly tidy-up at 9am" | " 09:00"
  feast         | "Trinity 16"             | ""
}

data Dated { happening: Happening, style: Style }

test "each line that begins with a date is an event, in any diary" (
  first: Dated,
  more: List<Dated>,
  place: Place,
) {
  var source = "{place.top}\n", expected = List<Text>()
  for at, line in [first] + more.first_items(15) {
    // The first is the sheet's own day.
    day = "{15 + at}"
    style = if place is :headless { Style.row } else { line.style }
    source.add(style.markup.replace("#", "{day} September 2019").replace("@", line.happening.words))
    source.add("\n")
    expected.push("event 2019-09-{day}{line.happening.time}")
  }

  found = results([(place.path, source)])
  listed = found.entries.filter(entry => entry.sources[0].first_line > 1)
  expect Results { ..found, entries: listed }.of("") == expected
  expect found.rows.all(row => row.finding.topic != "kind" or row.places == ["{place.path}:1"])
}

test "a dated line of a diary doesn't run on as a story" {
  found = sheets("<h1>Notices</h1>House #<h2>Diary</h2><p>13 October 2019 - Gift day<p>Ring no. #")
  expect found.of("Gift day") == ["event 2019-10-13 x2"]
}

test "a date that's outside a diary, or in the middle of a line, isn't enough" {
  line = "<p>Sunday 13 October - Gift day"
  source = each(
    "{line}<h2>Diary</h2>{two_dates}",
    "<h2>Diary</h2>{two_dates}<h2>Notices</h2>{line}",
    "<h2>Diary</h2>{two_dates}<p>Gift day is Sunday 13 October",
  )
  expect sheets("<h1>Notices</h1>House #{source}").of("Gift day") == ["notice x2"]
}

test "the name of a Sunday in a diary still heads what's listed under it" {
  found =
    sheets("<h1>Notices</h1>House #<h2>Diary</h2><p>Sunday 6 October - Trinity 16<p>Mass, 9am")
  expect found.of("Trinity") == ["event 2019-10-06 09:00 x2"]
}

data Visit { day: Few, is_heading: Bool, is_titled: Bool }

test "an event is on the nearest date above it, and shows no other" (
  visits: List<Visit>,
  place: Place,
) {
  if place is :headless { return }

  // Each later line of the page is known by the day that it was written for.
  var source = "{place.top}<h4>Friday 4 October 2019</h4><p>Fair\n", day_of_line = Map<Int, Text>()
  for at, visit in visits {
    // A line that repeats the day of a titled entry is a part of that entry.
    is_titled = visit.is_titled and visit.is_heading and visits.get(at + 1)?.day != visit.day
    (date, iso_date) = diary_days[visit.day]
    source.add(if visit.is_heading { "<h4>{date} 2019</h4>" } else { "<p>{date} 2019 - Feast" })
    source.add(if is_titled { "<h5>Talk</h5>At 7pm\n" } else { "<p>Talk at 7pm\n" })
    day_of_line[day_of_line.size + 2] = iso_date
  }

  found = results([(place.path, source)]).entries.filter(entry => entry.sources[0].first_line > 1)
  expect found.filter(entry => entry.title.starts_with("Talk")).sum(entry => entry.sources.size)
    == visits.size
  for entry in found {
    expect entry.sources.all(each => entry.date?.text() == day_of_line[each.first_line])
    expect entry.dates_mentioned.all(date => entry.date == date)
  }
}

test "a repeated notice is one entry, whatever name follows its sheet's date" {
  head = each("<h1>@</h1>", "<p><b>@</b>", "<p>@").replace("@", "Sunday # September 2019 - Harvest")
  source = "{head}<p>8am Mass<p>House #<p>Helpers wanted<h2>Diary</h2>{two_dates}"
  found = sheets(source, each(Filing.all).path)
  expect found.of("Helpers") == ["notice x2"]
  expect found.of("Mass") == ["event 2019-09-22 08:00", "event 2019-09-29 08:00"]
}

test "a dated announcement beside a diary isn't the head of its sheet" {
  gift_day =
    each("<p>Sunday 13 October - Gift day, 9am", "<h2>Sunday 13 October - Gift day</h2>9am<p>Come")
  diary = "<h3>Diary</h3>{two_dates}"
  found = sheets(each("{gift_day}<h2>Diary</h2>{two_dates}", "Week #{diary}{gift_day}"))
  expect found.of("Gift day") == ["event 2019-10-13 09:00 x2"]
}

test "a month in a diary isn't when it was published" {
  found = sheets("<h1>Notices</h1>House #<h2>Diary</h2><h3>October 2019</h3>{two_dates}")
  expect found.entries[1].sources.filter_map(source => source.published)
    == ["2019-09-22", "2019-09-29"]
}

test "the stories after a diary aren't its days" {
  story = "<p># June 2019<h3>Roof #</h3>It leaks"
  source =
    "<h1>News</h1><h3>Diary</h3>{two_dates}{story.replace("#", "12")}{story.replace("#", "5")}"
  expect results([("news.html", source)]).of("Roof") == ["notice", "notice"]
}

test "a diary ends at the next week's notices, however small their heading" {
  found =
    news("<p><b>Notices for # September 2019</b><p>Flowers from house #<h3>Diary</h3>{two_dates}")
  expect found.entries.filter_map(entry => entry.published)
    == ["2019-09-15", "2019-09-15", "2019-09-15", "2019-09-22"]
  expect found.entries[1].sources[1].published == "2019-09-22"
}

test "in a dated sheet, a Sunday that's weeks ahead is still the day of its events" {
  top = each("", "<h1>Notices</h1>House #<h3>Diary</h3>{two_dates}")
  found = sheets("{top}<h2>Sunday 20 October</h2><p>Evensong at 6pm")
  expect found.of("Evensong") == ["event 2019-10-20 18:00 x2"]
}

test "a Sunday's announcement at the top of a page keeps its words" {
  (path, top) = each(
    ("2019-09-22.html", "<h1>Notices</h1><p>Sunday 22 September - Gift day"),
    ("2019-09-22.html", "<h1>Notices</h1><h2>Diary</h2><p>Sunday 22 September 2019 - Gift day"),
    ("index.html", "<h1>Welcome</h1><h2>Sunday 22 September 2019 - Gift day</h2>"),
    ("diary.html", "<h2>Sunday 22 September 2019 - Gift day</h2>"),
  )
  found = results([(path, "{top}<p>Come<p>Bring a friend<h2>Other events</h2>{two_dates}")])
  expect found.of("Gift day").size == 1
}

test "what a later week's date makes an event is listed as a guess" {
  source = """
    <h1>News</h1><h2>Sunday 15 September 2019</h2><p>Flowers are by Brown.
    <h2>Diary</h2><p>Saturday 5 October 2019 - Quiz, 7pm
    <h2>Sunday 22 September 2019</h2><p>Flowers are by Green.
    """
  found = results([("news.html", source)])
  expect found.of("") == ["notice", "event 2019-10-05 19:00", "event 2019-09-22"]
  expect found.texts_of("event_day") == ["Flowers are by Green."] and found.rows.size == 8
}

test "a Sunday with a name may be a later week's date too" {
  week = "<h3>Sunday 15 September 2019</h3><p>Hello<h2>Diary</h2>{two_dates}"
  days =
    "<h3>Sunday 22 September 2019 - Harvest</h3><p>Flowers<h3>Sunday 6 October - Mass, 9am</h3>"
  expect results([("news.html", "<h1>News</h1>{week}{days}")]).texts_of("event_day")
    == ["Sunday 22 September 2019 - Harvest"]
}

test "an event has one row for its day, whatever else its repeats make doubtful" {
  found = results([
    (
      "news.html",
      """
        <h1>News</h1><h2>Sunday 15 September 2019</h2><p>Hello<h2>Diary</h2>
        <h2>Sunday 22 September 2019</h2><p>Saturday 5 October - Quiz, 7pm
        <p>Sunday 6 October - Harvest<p>Evensong at 6pm
        <h2>Sunday 29 September 2019</h2><p>Saturday 5 October - QUIZ, 7pm!
        """,
    ),
  ])
  rows = found.rows.filter(row => row.finding.topic == "event_day")
  expect rows.map(row => (row.finding.entry, row.places.size)).sorted()
    == [("evensong-at-6pm", 1), ("harvest", 1), ("quiz-7pm", 2)]
}

// The test below puts days in several styles into a week's diary, and expects guesses for just
// some.

// The # is a date.
table DateStyle | markup: Str {
  level_2       | "<h2>#</h2>"
  level_3       | "<h3>#</h3>"
  bold          | "<p><b>#</b>"
  plain         | "<p>#"
}

table DiaryDay | text: Str                  | is_sunday: Bool {
  next_week    | "Sunday 22 September 2019" | true
  no_weekday   | "29 September 2019"        | true
  no_year      | "Sunday 6 October"         | true
  saturday     | "Saturday 5 October 2019"  | false
}

// The # tells one from another.
table Wording | text: Str {
  untimed     | "Flowers from house #."
  timed       | "Talk no. # at 7pm"
  dated       | "Walk no. # on 12 October 2019 at 2pm"
}

data DayInDiary { day: DiaryDay, style: DateStyle, events: [Wording; 2] }

test "an event's day is a guess just if it's under a Sunday in the style of its week's date" (
  week: DateStyle,
  days: List<DayInDiary>,
) {
  var source = "<h1>News</h1>{week.markup.replace("#", "Sunday 15 September 2019")}"
  source.add("<p>Hello<h2>Diary</h2>{two_dates}")
  var guessed = List<Text>()
  for at, drawn in days {
    source.add(drawn.style.markup.replace("#", drawn.day.text))
    for index, event in drawn.events {
      text = event.text.replace("#", "{100 + 2 * at + index}")
      source.add("<p>{text}<hr>")
      if drawn.day.is_sunday and drawn.style == week { guessed.push(text) }
    }
  }

  found = results([("news.html", source)])
  expect found.entries.count(entry => entry.kind is :event) == 2 + 2 * days.size
  expect found.texts_of("event_day").sorted() == guessed.sorted()
  expect found.place_count("event_day") == guessed.size
}

test "an event's row names a guessed day before a Sunday that's only like its week's date" {
  week = "<h2>Sunday 15 September 2019</h2><p>Tins.<p>Jars."
  found = results([
    ("news.html", "<h1>News</h1>{week}<h2>Diary</h2><h2>Sunday 6 October 2019</h2><p>Quiz at 7pm"),
    ("z.html", "<h2>Sunday 6 October 2019</h2><p>QUIZ at 7pm<h2>Sunday 13 October 2019</h2>Tea"),
  ])
  rows = found.rows.filter(row => row.finding.topic == "event_day")
  expect rows.map(row => "{row.finding.text}: {row.places.join(" ")}")
    == ["QUIZ at 7pm: z.html:1 news.html:1"]
}
