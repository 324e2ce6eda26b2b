// Pages of dated stories, from the markup to the results.
import ./results { parish, results }

test "the first story under a page's heading has its date, as the later ones do" {
  heading = each("Parish life", "Sermons")
  source = """
    <h1>{heading}</h1>
    <h2>Sunday 8 September 2019</h2><h3>The lost coin</h3><p>A woman lights a lamp.
    <h2>Sunday 15 September 2019</h2><h3>The lost sheep</h3><p>A shepherd leaves his flock.
    """
  found = results([("a.html", source)])
  expect found.entries.map(entry => "{entry.kind.name} {entry.published else ""} {entry.title}")
    == ["notice 2019-09-08 The lost coin", "notice 2019-09-15 The lost sheep"]
  expect found.texts_of("label") == [heading] and found.rows.size == 3
}

// The test below writes a page of stories out in many ways, and expects each back with its date.

// The @ is the page's heading, the % is a date and the # is a title.
table Layout  | heading: Str            | date: Str     | title: Str {
  nested      | "<h1>@</h1>"            | "<h2>%</h2>"  | "<h3>#</h3>"
  bold_titles | "<h2>@</h2>"            | "<h3>%</h3>"  | "<p><b>#</b>"
  bold_dates  | "<h1>@</h1>"            | "<p><b>%</b>" | "<h3>#</h3>"
  plain_dates | "<h1>@</h1>"            | "<p>%"        | "<h3>#</h3>"
  as_dates    | "<h2>@</h2>"            | "<h2>%</h2>"  | "<h3>#</h3>"
  lesser      | "<h3>@</h3>"            | "<h2>%</h2>"  | "<h3>#</h3>"
  banner      | "<h1>Us</h1><h2>@</h2>" | "<h3>%</h3>"  | "<h4>#</h4>"
  introduced  | "<h1>@</h1><p>Hello"    | "<h2>%</h2>"  | "<h3>#</h3>"
}

table Heading | text: Str {
  life        | "Parish life"
  sermons     | "Sermons"
  news        | "News"
}

table Day | text: Str                  | iso: Str {
  sunday  | "Sunday 8 September 2019"  | "2019-09-08"
  tuesday | "10 September 2019"        | "2019-09-10"
  later   | "Sunday 15 September 2019" | "2019-09-15"
}

data Dated { day: Day, has_two_stories: Bool }

test "each titled story is a notice of its own date, wherever it is on its page" (
  first: Dated,
  second: Dated,
  more: List<Dated>,
  layout: Layout,
  heading: Heading,
) {
  var source = layout.heading.replace("@", heading.text), expected = List<Text>()
  for at, dated in [first, second] + more {
    source.add(layout.date.replace("%", dated.day.text))

    // A second title that's more prominent than a bold date isn't under it.
    count = if dated.has_two_stories and layout is not :bold_dates { 2 } else { 1 }
    for name in ["Roof", "Organ"].first_items(count) {
      source.add("{layout.title.replace("#", "{name} no. {at}")}<p>One.<p>Two.")
      expected.push("{dated.day.iso} notice {name} no. {at}: <p>One.</p><p>Two.</p>")
    }
  }

  found = results([("a.html", source)])
  stories = found.entries
    .filter(entry => entry.html != "<p>Hello</p>")
    .map(entry => "{entry.published else ""} {entry.kind.name} {entry.title}: {entry.html}")
  expect stories.sorted() == expected.sorted() and found.texts_of("label").has(heading.text)
}

test "the first story has its date, even if it's only a title" {
  source = "<h1>Talks</h1><h2>3 June 2019</h2><h3>Roof</h3><h2>4 June 2019</h2><h3>Organ</h3>"
  expect results([("a.html", source)]).entries.filter_map(entry => entry.published)
    == ["2019-06-03", "2019-06-04"]
  expect results([("a.html", source)]).texts_of("label") == ["Talks"]
}

test "the first story has its date, even if a name is beside that date" {
  story = "<h2># June 2019 - Gift day</h2><h3>Roof</h3>It leaks"
  found = results([("a.html", "<h1>Us</h1>{story.replace("#", "3")}{story.replace("#", "4")}")])
  expect found.entries.filter_map(entry => entry.published) == ["2019-06-03", "2019-06-04"]
  expect found.texts_of("label") == ["Us"]
}

test "a story on two pages is one entry, whatever the pages are headed" {
  stories = "<h2>3 June 2019</h2><h3>Roof</h3>It leaks<h2>4 June 2019</h2><h3>Organ</h3>It squeaks"
  found = results([("a.html", "<h1>Parish life</h1>{stories}"), ("b.html", "<h1>Us</h1>{stories}")])
  expect found.of("") == ["notice x2", "notice x2"]
}

test "a title over its own date stays a title, whatever lesser headings follow" {
  top = each("", "<h1>News</h1>")
  event = each(
    "<h2>@</h2><h3>%</h3><p>At 7pm<h4>Tickets</h4>Ask Ann",
    "<h2>@</h2><h2>%</h2><p>At 7pm<h3>Tickets</h3>Ask Ann",
    "<h3>@</h3><p>%<p>At 7pm<p><b>Tickets</b><br>Ask Ann",
  )
  events = [("Supper", "5 October 2019"), ("Quiz", "12 October 2019")].map(
    ((title, date)) => event.replace("@", title).replace("%", date)
  )
  found = results([("news.html", "{top}{events.join("")}")])
  expect found.of("Supper") + found.of("Quiz")
    == ["event 2019-10-05 19:00", "event 2019-10-12 19:00"]
}

test "an event keeps its title and its date, though a subheading has another date under it" {
  source = """
    <h2>Supper</h2><p>5 October 2019<p>At 7pm<h3>Tickets</h3><p>Book by<p>27 September 2019<p>Ask Ann
    """
  expect results([("news.html", source)]).of("Supper") == ["event 2019-10-05 19:00"]
}

test "the headings of two calendars still keep their meetings apart" {
  months =
    "<h2>May 2019</h2><h3>4 May 2019</h3>Meeting at 7pm<h2>June 2019</h2><h3>1 June 2019</h3>Tea"
  found = results([("a.html", "<h1>Choir</h1>{months}"), ("b.html", "<h1>Youth</h1>{months}")])
  expect found.of("Meeting") == ["event 2019-05-04 19:00", "event 2019-05-04 19:00"]
}

test "a page's heading that opens a diary keeps the news after it apart" {
  days =
    "<h2>5 September 2019</h2><h3>Roof</h3>It leaks.<h2>6 September 2019</h2><h3>Gate</h3>Shut."
  tins = "<h3>Tins</h3>Wanted."
  found = parish([
    (
      "news.html",
      "<h1>This week at St Mary's</h1>{days}<h2>Notices for 8 September 2019</h2>{tins}",
    ),
    ("2019-09-15.html", "{tins}<h3>Bells</h3>They ring."),
  ])
  expect found.of("Tins") == ["notice", "notice"]
}
