// Which announcements are one entry, from the markup to the results.
import ./results { results }

test "the carols of two years' news pages are two entries" {
  source = "<h3>Carols</h3>On Christmas Eve at 4pm"
  found = results([("news2013.html", source), ("news2019.html", source)])
  expect found.entries.map(entry => entry.published) == ["2013", "2019"]
}

// Each # is the year, and the @ is the announcement.
table Dating | path: Str        | markup: Str {
  day        | "#-12-15.html"   | "@"
  month      | "news-#-12.html" | "@"
  year       | "news#.html"     | "@"
  folder     | "#/news.html"    | "@"
  heading    | "page#x.html"    | "<h1>News #</h1>@"
  dateline   | "news#0.html"    | "<h2>#</h2>@"
}

type Year = Int where 2010 <= it < 2020

fn published_in(pages: [(Dating, Year)], text: Str) -> List<Text> {
  sources = pages.map(
    ((dating, year)) => (
      dating.path.replace("#", "{year}"),
      dating.markup.replace("#", "{year}").replace("@", "<h3>Carols</h3>{text}"),
    )
  )
  results(sources.map(((path, source)) => (path[..], source[..]))).entries
    .map(entry => Text((entry.published else "").first_bytes(4)))
}

test "a notice is one entry in each year, and standing information is from its first" (
  one: (Dating, Year),
  other: (Dating, Year),
) {
  if one == other { return }
  years = Set.of([one.1, other.1].sorted().map(year => "{year}")).keys()
  expect published_in([one, other], "On Christmas Eve at 4pm") == years
  expect published_in([one, other], "Practice is every Thursday") == years[..1]
}

test "services under two days that have no month are two entries" {
  source =
    "<h1>Diary</h1><h2>October 2019</h2><p>Sunday 6th<p>Mass at 8am<p>Sunday 13th<p>Mass at 8am"
  expect results([("diary.html", source)]).of("Mass") == ["notice", "notice"]
}

test "talks under two dated headings are two entries, though a lesser heading comes between" {
  days = ["5 October", "2 November"].map(
    day => "<h2>Quiet day, {day} 2019</h2><h3>Morning</h3><h4>Talk</h4>At 10am"
  )
  expect results([("events.html", "<h1>Events</h1>{days.join("")}")]).of("Talk")
    == ["notice", "notice"]
}
