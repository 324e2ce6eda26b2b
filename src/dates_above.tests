// Announcements that take their date from above them, from the markup to the results.
import ./results { Results, results, sheets }

test "a service under each of two Sundays is an event on each" {
  source = """
    <h1>Services</h1>
    <h3>Sunday 6 October 2019</h3><p>Holy Communion at 8am<p>Family Service at 10.30am
    <h3>Sunday 13 October 2019</h3><p>Holy Communion at 8am<p>Matins at 10.30am
    """
  found = results([("services.html", source)])
  expect found.of("") == [
    "event 2019-10-06 08:00",
    "event 2019-10-06 10:30",
    "event 2019-10-13 08:00",
    "event 2019-10-13 10:30",
  ]
  expect found.entries[2].html == "<p>Sunday 13 October 2019</p><p>Holy Communion at 8am</p>"
  expect found.place_count("event_day") == 4 and found.rows.size == 11
}

test "services under Sundays that have no year are kept apart, and reported" {
  source = """
    <h1>Services</h1>
    <h3>Sunday 6 October</h3><p>Holy Communion at 8am
    <h3>Sunday 13 October</h3><p>Holy Communion at 8am
    """
  found = results([("services.html", source)])
  expect found.of("Sunday 6 October") == ["event 08:00"]
  expect found.of("Sunday 13 October") == ["event 08:00"]
  expect found.place_count("year_missing") == 2 and found.rows.size == 10
}

test "a notice under each of two Fridays is two notices" {
  source = """
    <h1>Lent lunches</h1>
    <h3>Friday 8 March 2019</h3><p>Soup in the hall.
    <h3>Friday 15 March 2019</h3><p>Soup in the hall.
    """
  found = results([("lent.html", source)])
  expect found.of("") == ["notice", "notice"]
  expect found.entries.filter_map(entry => entry.published) == ["2019-03-08", "2019-03-15"]
  expect found.place_count("look_alike") == 2 and found.rows.size == 6
}

test "in news, a date heading keeps apart only what has a time and isn't regular" {
  week = "<p>Evensong at 6pm<p>The creche needs helpers.<p>Choir meets every Thursday at 7pm."
  source = "<h1>News</h1><h3>Sunday 6 October 2019</h3>{week}<h3>Sunday 13 October 2019</h3>{week}"
  found = results([("news.html", source)])
  expect found.of("") == ["notice", "notice x2", "standing x2", "notice"]
  expect found.of("Evensong") == ["notice", "notice"]
  expect found.place_count("look_alike") == 2 and found.rows.size == 13
}

test "the heading of an issue keeps nothing apart" {
  source = """
    <h1>News</h1>
    <h3>Notices for Sunday 6 October 2019</h3><p>The church is open from 9am to 5pm.
    <h3>Notices for Sunday 13 October 2019</h3><p>The church is open from 9am to 5pm.
    """
  found = results([("news.html", source)])
  expect found.of("") == ["notice x2"] and found.rows.size == 7
}

const diary_table = """
  <table>
  <tr><td>Sat 5 Oct 2019<td>Coffee morning<td>10am
  <tr><td><td>Quiz<td>7.30pm
  <tr><td>Sat 2 Nov 2019<td>Coffee morning<td>10am
  <tr><td><td>Quiz<td>7.30pm
  </table>
  """

test "a row with an empty date cell is on the day of the row above" {
  found = results([("diary.html", "<h1>Diary</h1>{diary_table}")])
  expect found.of("Quiz") == ["event 2019-10-05 19:30", "event 2019-11-02 19:30"]
  expect found.entries[1].html == "<p>Sat 5 Oct 2019</p><p>Quiz | 7.30pm</p>"
  expect found.entries.size == 4 and found.place_count("event_day") == 2 and found.rows.size == 7
}

test "the diary of a weekly sheet keeps its days, and still merges from sheet to sheet" {
  top = each("<h1>Notices for # September 2019</h1>", "<h2>Sunday # September 2019</h2>")
  diary = each("<h2>Diary</h2>", "<h2>This week</h2>", "<h2>Our diary</h2><h3>Autumn</h3>")
  found = sheets("{top}<p>Flowers by no. #{diary}{diary_table}<h2>Visitors</h2>We open at 9am.")
  expect found.of("Quiz") == ["event 2019-10-05 19:30 x2", "event 2019-11-02 19:30 x2"]
}

test "a sheet's table of dates is a diary without a heading, and ends with its last row" {
  found = sheets("<h1>Notices</h1>{diary_table.replace("2 Nov", "# Nov")}<p>We open at 9am.")
  expect found.of("Quiz")
    == ["event 2019-10-05 19:30 x2", "event 2019-11-22 19:30", "event 2019-11-29 19:30"]
  expect found.of("We open") == ["notice x2"]
}

test "a row that gives a sheet's own date doesn't start a diary" {
  found = sheets("<tr><td># September 2019<td>No. #<tr><td><b>Visitors:</b> we open at 9am.")
  expect found.of("Visitors") == ["notice x2"]
}

test "a line of a diary is on the day of the dated line above" {
  source = """
    <h1>Diary</h1>
    <p>Sunday 6 October 2019 - Harvest Festival<p>Evensong at 6pm
    <p>Sunday 13 October 2019 - Dedication<p>Evensong at 6pm
    """
  found = results([("diary.html", source)])
  expect found.of("Evensong") == ["event 2019-10-06 18:00", "event 2019-10-13 18:00"]
  expect found.entries.size == 4 and found.rows.size == 7
}

test "a dated line reaches as far as the next date, heading or rule" {
  end = each(
    "<hr>",
    "<p>* * *",
    "<h3>Visitors</h3>",
    "<p><b>Visitors</b><p>Come",
    "<p>Sat 12th - Fair",
  )
  days = ["5 October", "2 November"].map(day => "<hr>{day} 2019, 10am - Coffee{end}<p>Open at 9am")
  expect results([("diary.html", "<h1>Diary</h1>{days.join("")}")]).of("Open") == ["notice x2"]
}

test "in news, a dated line says nothing of what follows it" {
  found = sheets("<h1>Notices</h1><p># October 2019, 10am - Coffee<p>We open at 9am.")
  expect found.of("We open") == ["notice x2"]
}

test "a heading that begins with a date stands over the titles under it" {
  days = ["6", "13"].map(day => "<h2>{day} October 2019 - Feast</h2>a<h3>Evensong</h3>At 6pm")
  expect results([("a.html", days.join(""))]).of("Evensong")
    == ["event 2019-10-06 18:00", "event 2019-10-13 18:00"]
  expect results([("news.html", days.join(""))]).of("Evensong") == ["notice", "notice"]
}

test "a row's missing year is filled in or reported" {
  table = diary_table.replace(" 2019", "").replace("Sat 2", "2")
  found = results([("diary.html", "<h1>Diary 2019</h1>{table}")])
  expect found.of("Quiz") == ["event 2019-10-05 19:30", "event 19:30"]
  expect found.place_count("year_filled") == 2 and found.place_count("year_missing") == 2
}

test "rows that have no year are told apart by the months above them" {
  months = ["2019", "2020"].map(year => "<h2>Diary October {year}</h2><p>5 Oct: Fair<p>Quiz at 7pm")
  expect results([("diary.html", months.join(""))]).of("Quiz") == ["event 19:00", "event 19:00"]
}

test "a dated line is nearer than the date heading above it, and wins" {
  source = """
    <h1>Diary</h1><h3>Saturday 5 October 2019</h3><p>Supper at 7pm
    <p>Sunday 6 October 2019 - Harvest<p>Evensong at 6pm
    """
  found = results([("diary.html", source)])
  expect found.of("") == ["event 2019-10-05 19:00", "event 2019-10-06", "event 2019-10-06 18:00"]
  expect found.of("5 October") == ["event 2019-10-05 19:00"]
  expect found.place_count("event_day") == 1 and found.rows.size == 6
}

test "dated lines under one date heading keep their events apart" {
  days = ["6", "13"].map(day => "<p>{day} October 2019 - Feast<p>Evensong at 6pm")
  expect results([("diary.html", "<h3>5 October 2019</h3>{days.join("")}")]).of("Evensong")
    == ["event 2019-10-06 18:00", "event 2019-10-13 18:00"]
}

test "the nearer date wins outside a diary too, and for what has no time" {
  day = "<h3>Saturday 5 October 2019</h3><p>Supper at 7pm<p>Sunday 6 October 2019, 10am - Harvest"
  top = "<h1>Services</h1><h3>Friday 4 October 2019</h3>Mass at 9am"
  expect results([("a.html", "{top}{day}<p>Evensong at 6pm")]).of("Evensong")
    == ["event 2019-10-06 18:00"]
  expect results([("diary.html", "{day}<p>Picnic")]).of("Picnic") == ["event 2019-10-06"]
}

test "dated lines that have no year are told apart by the headings that they overrule" {
  years = ["2019", "2020"].map(year => "<h3>5 October {year}</h3><p>6 October - Fair<p>Quiz at 7pm")
  expect results([("diary-2019-09-15.html", years.join(""))]).of("")
    == ["event", "event 19:00", "event", "event 19:00"]
}

// A page that has this text under each of two Sundays.
fn under_sundays(top: Str, text: Str) -> Results {
  source = "{top}<h3>Sunday 6 October 2019</h3>{text}<h3>Sunday 13 October 2019</h3>{text}"
  results([("a.html", source)])
}

test "what's timed is an event on its day, unless it's regular or names another day" {
  text = each(
    "Sunday Eucharist at 6pm",
    "Evensong tonight at 6pm",
    "Service of thanks at 6pm",
    "Supper at 6pm, names by 1 October",
  )
  found = under_sundays("<h1>Services</h1>", text)
  expect found.of("") == ["event 2019-10-06 18:00", "event 2019-10-13 18:00"]
  expect found.place_count("event_day") == 2
}

test "a heading's missing year is filled in by the usual rule" {
  source =
    "<h1>A</h1><h3>Sunday 6 October 2019</h3>Mass at 8am<h3>Sunday 13 October</h3>Mass at 8am"
  found = results([("a.html", source)])
  expect found.of("") == ["event 2019-10-06 08:00", "event 2019-10-13 08:00"]
  expect found.place_count("year_filled") == 1
}

test "what's regular or names another day keeps its kind" {
  top = "<h1>Services</h1>"
  expect under_sundays(top, "Choir every Thursday at 7pm").of("") == ["standing x2"]
  expect under_sundays(top, "Fair on 2 November 2019 at 2pm").of("")
    == ["event 2019-11-02 14:00 x2"]
  elsewhen = each("Mass tomorrow at 9am", "Mass next Sunday at 9am", "Mass on Tuesday at 9am")
  expect under_sundays(top, elsewhen).of("") == ["notice", "notice"]
}

test "in news, a reminder of a deadline is a weekly repeat" {
  expect under_sundays("<h1>News</h1>", "Copy by 20 October 2019, 5pm").of("") == ["notice x2"]
}

test "a section that's called news is news, as far as it goes" {
  found = under_sundays("<h1>Services</h1>", "Mass at 8am<h4>Notices</h4><p>Helpers wanted")
  expect found.of("Mass").sorted() == ["event 2019-10-06 08:00", "event 2019-10-13 08:00"]
  expect found.of("Helpers") == ["notice x2"]
}

test "a heading that's as prominent as the date doesn't begin an event" {
  top = "<h1>Services</h1><h3>Sunday 29 September 2019</h3>a<h3>Sunday 22 September 2019</h3>b"
  expect under_sundays(top, "c<h2>Office</h2>Open at 9am").of("Office") == ["notice x2"]
  expect under_sundays(top, "c<h3>Office</h3>Open at 9am").of("Office") == ["notice", "notice"]
  expect under_sundays(top, "<h3>Mass</h3>At 8am<h3>Evensong</h3>At 6pm").of("Evensong")
    == ["event 2019-10-06 18:00", "event 2019-10-13 18:00"]
}

test "a month keeps announcements apart, except in news, where it names an issue" {
  months = "<h2>October 2019</h2>Quiz at 7pm<h2>November 2019</h2>Quiz at 7pm"
  expect results([("a.html", "<h1>Quizzes</h1>{months}")]).of("") == ["notice", "notice"]
  expect results([("a.html", "<h1>Magazine</h1>{months}")]).of("") == ["notice x2"]
}

test "a page that opens with one month's days isn't that month's news" {
  days = ["16", "17"].map(day => "<p>{day} October 2019 - Mass at 9am<p>Talk at 7pm").join("")
  expect results([("a.html", "<h2>October 2019</h2>{days}")]).of("Talk")
    == ["event 2019-10-16 19:00", "event 2019-10-17 19:00"]
  expect results([("2019-10.html", "<h2>October 2019</h2>{days}")]).of("Talk") == ["notice x2"]
}

test "a sheet's own date keeps nothing apart, wherever the sheet gives it" {
  (path, top) = each(
    ("2019-10-#.html", "<h1>Week #</h1>Hello #<h2>Sunday # October</h2>"),
    ("sheet#.html", "<h1>Notices</h1><h2>Sunday # October 2019</h2>"),
    ("week#.html", "<h2>Sunday # October 2019</h2>"),
  )
  source = "{top}<h3>Visitors</h3>We open at 9am.<h2>Diary</h2><h2>Monday 28 October</h2>Quiz #"
  sheets = ["13", "20"].map(day => (path.replace("#", day), source.replace("#", day)))
  expect results([(sheets[0].0, sheets[0].1), (sheets[1].0, sheets[1].1)]).of("Visitors")
    == ["notice x2"]
}

// The test below writes a calendar out in many ways, and expects to get the calendar back.

type Few = Int where 0 <= it < 3
data Listed { day: Few, talks: List<Few> }

table Place  | path: Str       | top: Str {
  services   | "services.html" | "<h1>Services</h1>"
  untitled   | "services.html" | ""
  diary      | "diary.html"    | "<h1>Diary</h1>"
  news       | "news.html"     | "<h1>News</h1>"
  home_news  | "index.html"    | "<h1>Welcome</h1><p>Hello<h2>Latest news</h2>"
  news_diary | "news.html"     | "<h1>News</h1><p>Hello<h2>Dates for your diary</h2>"
}

table Layout | date: Str                  | talk: Str               | has_headings: Bool {
  heading    | "<h3>#</h3>"               | "<p># at 7pm"           | true
  bold       | "<p><b>#</b>"              | "<p># at 7pm"           | true
  plain      | "<p>#"                     | "<ul><li># at 7pm</ul>" | true
  titled     | "<h3>#</h3>"               | "<h4>#</h4>At 7pm"      | true
  all_bold   | "<p><b>#</b>"              | "<p><b>#</b><br>At 7pm" | true
  lines      | "<p># - Mass at 9am"       | "<p># at 7pm"           | false
  list       | "<li>#, 9am: Mass"         | "<li># at 7pm"          | false
  rows       | "<tr><td>#<td>Mass<td>9am" | "<tr><td><td># at 7pm"  | false
}

const weekdays: List<Text> = ["Friday", "Saturday", "Sunday"]

test "each day keeps its own announcements, however the page is laid out" (
  first: Listed,
  second: Listed,
  more: List<Listed>,
  place: Place,
  layout: Layout,
  weekday: Few,
) {
  // The page's first line is its top. Each later line is known by the day that it was written for.
  var source = "{place.top}\n", day_of_line = Map<Int, Text>(), talks = Set<(Text, Text)>()
  for listed in [first, second] + more {
    day = 4 + weekday + 7 * listed.day
    iso_day = "2019-10-{day.zero_pad(2)}"
    source.add(layout.date.replace("#", "{weekdays[weekday]} {day} October 2019"))
    for talk in listed.talks + [0] {
      source.add(layout.talk.replace("#", "Talk {talk}"))
      talks.add(("Talk {talk}", iso_day))
    }

    source.add(layout.talk.replace("#", "Soup").replace("t 7pm", "t church"))
    source.add("\n")
    day_of_line[day_of_line.size + 2] = iso_day
  }

  is_news = place is :news | :home_news
  found = results([(place.path, source)]).entries
  soups = found.filter(each => each.title.starts_with("Soup"))
  expect soups.size == if is_news { 1 } else { Set.of(day_of_line.values()).size }

  // In news, a dated line is only one more announcement.
  if is_news and not layout.has_headings {
    expect found.count(each => each.title.starts_with("Talk"))
      == Set.of(talks.map(each => each.0)).size
    return
  }

  for entry in found.filter(each => each.title.starts_with("Talk")) {
    days = Set.of(entry.sources.map(each => day_of_line[each.first_line])).keys()
    expect days.size == 1
    if not is_news {
      expect entry.kind is :event and entry.date?.text() == days[0]
    }
  }

  expect found.count(each => each.title.starts_with("Talk")) == talks.size
}

// The test below mixes the ways of dating a page, and asks only that no two days become one.

// The # is the date.
table Marker | markup: Str {
  heading    | "<h3>#</h3>"
  lesser     | "<h4>#</h4>"
  bold       | "<p><b>#</b>"
  plain      | "<p>#"
  named      | "<h3># - Feast</h3><p>Come"
  bold_named | "<p><b># - Feast</b><p>Come"
  line       | "<p># - Feast"
  timed_line | "<p># - Mass at 9am"
  item       | "<ul><li>#: Feast</ul>"
  row        | "<table><tr><td>#<td>Feast</table>"
}

// The # is the day of October, the % is its weekday, and the @ is its year.
table Spelling | text: Str {
  full         | "% # October @"
  in_figures   | "#/10/@"
  no_year      | "% # October"
  no_weekday   | "# October"
}

data Visit { marker: Marker, spelling: Spelling, day: Few, is_next_year: Bool, has_filler: Bool }

test "what stands under two days is never one entry, however the days are marked" (
  pages: [List<Visit>; 2],
  place: Place,
) {
  // In news, most dates are those of issues, as the test above shows.
  if place is :news | :home_news { return }

  var sources = List<Text>(), day_at = Map<(Text, Int), (Int, Int)>()
  for page, visits in pages {
    var source = "{place.top}\n"
    for at, visit in visits {
      (year, day) = (if visit.is_next_year { 2020 } else { 2019 }, 16 + visit.day)
      if at == 0 or visits[at - 1].is_next_year != visit.is_next_year {
        source.add("<h2>October {year}</h2>")
      }

      weekday = ["Wed", "Thu", "Fri", "Sat", "Sun"][visit.day + 2 * (year - 2019)]
      date = visit.spelling.text.replace("#", "{day}").replace("%", weekday).replace("@", "{year}")
      source.add(visit.marker.markup.replace("#", date))
      source.add("{if visit.has_filler { "<p>Do come" } else { "" }}<p>Talk at 7pm<p>Soup\n")
      day_at[("{page}/{place.path}", at + 2)] = (year, day)
    }

    sources.push(source)
  }

  found = results([("0/{place.path}", sources[0]), ("1/{place.path}", sources[1])])
  for entry in found.entries.filter(
    each => each.html.contains("Talk") or each.html.contains("Soup")
  ) {
    days = Set.of(entry.sources.map(source => day_at.get((source.page, source.last_line))))
    expect days.size == 1
  }
}
