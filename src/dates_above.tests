// Announcements that take their date from above them, from the markup to the results.
import ./migration
import ./reader
import ./records { Record }
import ./review { Row }

data Results { entries: List<Record>, rows: List<Row> }

fn results(pages: [(Str, Str)]) -> Results {
  found = migration.migrate(pages.map(((path, source)) => reader.read(path, source)), none)
  entries = records.of_entries(found.entries)
  Results { rows: review.rows(found, entries, []), entries }
}

// Shows the kind, the day and the time of each entry that has this text, and any repeats.
fn Results.of(self, text: Str) -> List<Text> {
  @entries.filter(entry => "{entry.title} {entry.html}".contains(text)).map(entry => {
    repeats = if entry.sources.size > 1 { some("x{entry.sources.size}") } else { none }
    [some(Text(entry.kind.name)), entry.date?.text(), entry.time, repeats]
      .filter_map(part => part)
      .join(" ")
  })
}

fn Results.count(self, topic: Str) -> Int {
  @rows.filter(row => row.finding.topic == topic).sum(row => row.places.size)
}

test "a service under each of two Sundays is an event on each" {
  source = """
    <h1>Services</h1>
    <h3>Sunday 6 October 2019</h3><p>Holy Communion at 8am<p>Family Service at 10.30am
    <h3>Sunday 13 October 2019</h3><p>Holy Communion at 8am<p>Matins at 10.30am
    """
  found = results([("services.html", source)])
  expect found.of("") == [
    "event 2019-10-06 08:00",
    "event 2019-10-06 10:30",
    "event 2019-10-13 08:00",
    "event 2019-10-13 10:30",
  ]
  expect found.entries[2].html == "<p>Sunday 13 October 2019</p><p>Holy Communion at 8am</p>"
  expect found.count("event_day") == 4 and found.rows.size == 11
}

test "services under Sundays that have no year are kept apart, and reported" {
  source = """
    <h1>Services</h1>
    <h3>Sunday 6 October</h3><p>Holy Communion at 8am
    <h3>Sunday 13 October</h3><p>Holy Communion at 8am
    """
  found = results([("services.html", source)])
  expect found.of("Sunday 6 October") == ["event 08:00"]
  expect found.of("Sunday 13 October") == ["event 08:00"]
  expect found.count("year_missing") == 2 and found.rows.size == 10
}

test "a notice under each of two Fridays is two notices" {
  source = """
    <h1>Lent lunches</h1>
    <h3>Friday 8 March 2019</h3><p>Soup in the hall.
    <h3>Friday 15 March 2019</h3><p>Soup in the hall.
    """
  found = results([("lent.html", source)])
  expect found.of("") == ["notice", "notice"]
  expect found.entries.filter_map(entry => entry.published) == ["2019-03-08", "2019-03-15"]
  expect found.count("look_alike") == 2 and found.rows.size == 6
}

test "in news, a date heading keeps apart only what has a time and isn't regular" {
  week = "<p>Evensong at 6pm<p>The creche needs helpers.<p>Choir meets every Thursday at 7pm."
  source = "<h1>News</h1><h3>Sunday 6 October 2019</h3>{week}<h3>Sunday 13 October 2019</h3>{week}"
  found = results([("news.html", source)])
  expect found.of("") == ["notice", "notice x2", "standing x2", "notice"]
  expect found.of("Evensong") == ["notice", "notice"]
  expect found.count("look_alike") == 2 and found.rows.size == 13
}

test "the heading of an issue keeps nothing apart" {
  source = """
    <h1>News</h1>
    <h3>Notices for Sunday 6 October 2019</h3><p>The church is open from 9am to 5pm.
    <h3>Notices for Sunday 13 October 2019</h3><p>The church is open from 9am to 5pm.
    """
  found = results([("news.html", source)])
  expect found.of("") == ["notice x2"] and found.rows.size == 7
}

// The test below writes a calendar out in many ways, and expects to get the calendar back.

type Few = Int where 0 <= it < 3
data Listed { day: Few, talks: List<Few> }

table Place | path: Str       | top: Str {
  services  | "services.html" | "<h1>Services</h1>"
  untitled  | "services.html" | ""
  diary     | "diary.html"    | "<h1>Diary</h1>"
  news      | "news.html"     | "<h1>News</h1>"
  home_news | "index.html"    | "<h1>Welcome</h1><p>Hello<h2>Latest news</h2>"
}

table Layout | date: Str     | talk: Str {
  heading    | "<h3>#</h3>"  | "<p># at 7pm"
  bold       | "<p><b>#</b>" | "<p># at 7pm"
  plain      | "<p>#"        | "<ul><li># at 7pm</ul>"
  titled     | "<h3>#</h3>"  | "<h4>#</h4>At 7pm"
  all_bold   | "<p><b>#</b>" | "<p><b>#</b><br>At 7pm"
}

const weekdays: List<Text> = ["Friday", "Saturday", "Sunday"]

test "each day keeps its own announcements, however the page is laid out" (
  first: Listed,
  second: Listed,
  more: List<Listed>,
  place: Place,
  layout: Layout,
  weekday: Few,
) {
  // The page's first line is its top. Each later line is known by the day that it was written for.
  var source = "{place.top}\n", day_of_line = Map<Int, Text>(), talks = Set<(Text, Text)>()
  for listed in [first, second] + more {
    day = 4 + weekday + 7 * listed.day
    iso_day = "2019-10-{day.zero_pad(2)}"
    source.add(layout.date.replace("#", "{weekdays[weekday]} {day} October 2019"))
    for talk in listed.talks + [0] {
      source.add(layout.talk.replace("#", "Talk {talk}"))
      talks.add(("Talk {talk}", iso_day))
    }

    source.add(layout.talk.replace("#", "Soup").replace("t 7pm", "t church"))
    source.add("\n")
    day_of_line[day_of_line.size + 2] = iso_day
  }

  is_news = place is :news | :home_news
  found = results([(place.path, source)]).entries
  for entry in found.filter(each => each.title.starts_with("Talk")) {
    days = Set.of(entry.sources.map(each => day_of_line[each.first_line])).keys()
    expect days.size == 1
    if not is_news {
      expect entry.kind is :event and entry.date?.text() == days[0]
    }
  }

  expect found.count(each => each.title.starts_with("Talk")) == talks.size
  soups = found.filter(each => each.title.starts_with("Soup"))
  expect soups.size == if is_news { 1 } else { Set.of(day_of_line.values()).size }
}
