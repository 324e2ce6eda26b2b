// Which notices grow into which, from the markup to the results.
import ./records
import ./results { Pages, Results, among_fillers, day_in, pages_of }

fn sheet_of(week: Int) -> Text { "{day_in(week)}.html" }

// Puts each text on the sheet that many weeks after 1 September 2019.
fn weekly(texts: [(Int, Str)]) -> Results {
  var pages = Map<Text, Text>()
  for (week, text) in texts {
    pages.get_or_insert(sheet_of(week), "<h1>Notices</h1>").add("\n<hr>{text}")
  }

  on_pages(pages_of(pages))
}

fn on_pages(pages: Pages) -> Results { among_fillers(pages, pages.size) }

// Each entry's `html`, without its paragraphs' tags, and how many sources it has.
fn Results.wordings(self) -> List<Text> {
  @entries.map(one => "{one.html.replace("<p>", "").replace("</p>", "")} x{one.sources.size}")
}

const supper = "Supper on Saturday 5 October at 7pm."

test "an entry is its longest wording, with the earliest published and every source" {
  longest = "<b>Supper</b> on Saturday 5 October at 7pm! Do come. Bring a <a href=p.pdf>pudding</a>"
  found = weekly([(3, "{supper} Do come!"), (4, longest), (1, supper), (2, supper), (5, supper)])
  [entry] = found.entries else panic("there's one entry")
  alone = weekly([(4, longest)]).entries[0]
  expect entry == records.Record { ..alone, published: "2019-09-08", sources: entry.sources }
  expect entry.sources.map(source => source.page) == [1, 2, 3, 4, 5].map(week => sheet_of(week))
  expect found.texts_of("old_link") == ["/p.pdf"]
}

test "the longer has to come out on a later day, and be of the same kind" {
  expect weekly([(1, "Tins. Jars."), (each(1, 2), "Tins.")]).entries.size == 2
  expect weekly([(1, "Tins. Jars."), (2, "Tins."), (3, "Tins. Jars.")]).entries.size == 2
  expect weekly([(1, "Tins."), (2, "Tins. Bring some every Sunday.")]).entries.size == 2
  expect weekly([(1, "Fair, 5 October."), (2, "Fair, 5 October. Thanks!")]).entries.size == 2
}

test "of several, it joins the first to come out, and then the first by page name and line" {
  expect weekly([(1, "Tins."), (3, "Tins. Jars."), (2, "Tins. Lids.")]).wordings()
    == ["Tins. Lids. x2", "Tins. Jars. x1"]
  expect weekly([(1, "Tins."), (2, "Tins. Lids."), (2, "Tins. Jars.")]).wordings()
    == ["Tins. Lids. x2", "Tins. Jars. x1"]
  expect on_pages([
    (sheet_of(1), "Tins."),
    ("b/{sheet_of(2)}", "Tins. Lids."),
    ("a/{sheet_of(2)}", "<p>\n\nTins. Jars."),
  ]).wordings() == ["Tins. Jars. x2", "Tins. Lids. x1"]
}

test "several may grow into one" {
  expect weekly([(1, "Tins. Jars."), (2, "Tins."), (3, "Tins. Jars. Lids.")]).wordings()
    == ["Tins. Jars. Lids. x3"]
}

test "a wording came out on its own first day, whatever has joined it" {
  expect weekly([(1, "Tins."), (2, "Tins. Jars."), (2, "Tins. Jars. Lids.")]).wordings()
    == ["Tins. Jars. x2", "Tins. Jars. Lids. x1"]
}

test "ids are given after growing, in the order of the earliest sources" {
  found = weekly([(1, "<h3>Tins</h3>A."), (2, "<h3>Tins</h3>B."), (3, "<h3>Tins</h3>A. C.")])
  expect found.entries.map(entry => (entry.id, entry.html))
    == [("tins", "<p>A. C.</p>"), ("tins-2", "<p>B.</p>")]
}

test "added words with another date or time keep two apart" {
  added = each(
    "Doors open at 6.30pm.",
    "Names by Tuesday 1 October.",
    "Now on Saturday 12 October.",
    "Tickets from tomorrow.",
    "Now on the 12th.",
  )
  short = each(supper, "Tins are wanted.")
  expect weekly([(1, short), (2, "{short} {added}")]).entries.size == 2
}

test "they may give the same date or time again, or name a month" {
  added = each("Come at 7pm!", "Keep Sat 5 Oct free.", "The next is in November.")
  expect weekly([(1, supper), (2, "{supper} {added}")]).of("") == ["event 2019-10-05 19:00 x2"]
}

test "the same words on another day, or under another heading, stay apart" {
  short = each(
    "Coffee this Tuesday at 10am.",
    "10am Mass.",
    "<h2>Diary</h2><h3># October 2019</h3><p>Quiz at 7pm.",
    "<p>Flowers by #.<h2>Room #</h2><h3>Roof #</h3>It leaks<h3>Quiz</h3>Pens are wanted.",
  )
  found = weekly([(1, short.replace("#", "5")), (2, "{short.replace("#", "12")} Do come!")])
  expect found.entries.all(entry => entry.sources.size == 1)
}

test "one grows under the same heading or date" {
  short = each(
    "<h2>Diary</h2><h3>5 October 2019</h3><p>Quiz at 7pm.",
    "<p>Flowers by Ann.<h2>Hall</h2><h3>Roof</h3>It leaks<h3>Quiz</h3>Pens are wanted.",
  )
  expect weekly([(1, short), (2, "{short} Do come!")]).entries.all(entry => entry.sources.size == 2)
}

test "a long pause keeps two apart, unless they have a full date or are standing information" {
  expect weekly([(0, "Tins."), (6, "Tins. Jars.")]).entries.size == 1
  expect weekly([(0, "Tins."), (7, "Tins. Jars.")]).entries.size == 2
  short = each("Fair, 5 May 2021 at 2pm.", "Choir every Thursday.")
  expect weekly([(0, short), (52, "{short} Do come!")]).entries.size == 1
}

test "a pause runs from the last time that any wording appeared" {
  expect weekly([(0, "Tins."), (1, "Tins. Jars."), (6, "Tins."), (12, "Tins. Jars. Lids.")])
      .wordings()
    == ["Tins. Jars. Lids. x4"]
  expect weekly([(0, "Tins."), (20, "Tins."), (21, "Tins. Jars.")]).wordings()
    == ["Tins. x1", "Tins. Jars. x2"]
}

test "each has to come without a pause, whatever else has joined the longer" {
  jars = [0, 5, 10].map(week => (week, "Tins. Jars."[..]))
  expect weekly(jars + [(1, "Tins."), (11, "Tins. Jars. Lids.")]).wordings()
    == ["Tins. Jars. Lids. x4", "Tins. x1"]
}

test "an undated copy doesn't bridge a pause, and nor does a year's page" {
  pages: Pages = [(sheet_of(0), "Tins."), (sheet_of(10), "Tins. Jars.")]
  expect on_pages(pages + [("news.html", "Tins.")]).wordings() == ["Tins. x2", "Tins. Jars. x1"]
  expect on_pages(pages + [("news2019.html", "Tins. Jars. Lids.")]).wordings()
    == ["Tins. Jars. Lids. x2", "Tins. Jars. x1"]
}

test "a month is its first day and a year its last, and an undated page is neither early nor late" {
  (short, long, count) = each(
    ("news-2019-08.html", "news-2019-09.html", 1),
    ("news-2019-09.html", "2019-09-08.html", 1),
    ("2019-09-08.html", "news-2019-09.html", 2),
    ("2019-03-10.html", "news2019.html", 1),
    ("news2019.html", "2019-12-15.html", 2),
    ("news2018.html", "news2019.html", 2),
    ("2019-09-08.html", "news.html", 2),
    ("news.html", "2019-09-08.html", 2),
  )
  expect on_pages([(short, "Tins."), (long, "Tins. Jars.")]).entries.size == count
}

// The text, the outcome and the places of each row on this topic.
fn Results.listed(self, topic: Str) -> List<Text> {
  @rows
    .filter(row => row.finding.topic == topic)
    .map(row => "{row.finding.text} | {row.finding.outcome} | {row.places.join(" ")}")
}

test "one merged row has all of the added words, and an exact repeat's has none" {
  expect weekly([(1, "Tins. Jars"), (2, "Tins."), (3, "Tins. Jars! Lids.")]).listed("merged")
    == ["Tins | Jars! Lids. | 2019-09-08.html:2 2019-09-15.html:2 2019-09-22.html:2"]
  expect weekly([(1, "Tins."), (2, "Tins. Jars."), (3, "Tins, jars. Lids.")]).listed("merged")
    == ["Tins, jars | jars. Lids. | 2019-09-08.html:2 2019-09-15.html:2 2019-09-22.html:2"]
  expect weekly([(1, "Tins."), (2, "Tins!")]).listed("merged")
    == ["Tins |  | 2019-09-08.html:2 2019-09-15.html:2"]
}

test "a guess about the kind or the title is listed once, for the longest wording" {
  found = weekly([
    (1, "Choir on Thursdays"),
    (2, "Choir, on Thursdays. Do come."),
    (3, "Choir on Thursdays! Do come!"),
  ])
  places = "2019-09-15.html:2 2019-09-22.html:2"
  expect found.listed("kind")
    == ["Choir, on Thursdays. Do come. | standing, as it recurs | {places}"]
  expect found.listed("title") == ["Choir, on Thursdays |  | {places}"]
  expect weekly([(1, "Tins wanted."), (2, "<b>Tins</b> wanted. Jars too.")]).listed("title") == []
}

test "any other guess is listed for every wording" {
  short = "Supper on Saturday 5 October at 7.30."
  found = weekly([(1, short), (2, "{short} Do come!")])
  expect found.place_count("year_filled") == 2 and found.place_count("half_of_day") == 2
}

test "a sermon doesn't grow into one with another title" {
  sermons = "<h1>Sermons and news</h1>"
    + "<h2>Sunday 8 September 2019 - Trinity 12</h2><p>Let us pray."
    + "<h2>Sunday 15 September 2019 - Trinity 13</h2><p>Let us pray.<p>Sheep"
  expect on_pages([("sermons.html", sermons)]).entries.map(entry => entry.title)
    == ["Sunday 8 September 2019 - Trinity 12", "Sunday 15 September 2019 - Trinity 13"]
  expect on_pages([
    ("letter-2019-08.html", "<title>On hope</title><p>Dear friends."),
    ("letter-2019-09.html", "<title>On joy</title><p>Dear friends. Rejoice."),
  ]).entries.map(entry => entry.title) == ["On hope", "On joy"]
}

test "it may grow under its own title" {
  expect on_pages([
    ("letter-2019-08.html", "<title>Hope</title><h1>Hope</h1><p>Dear friends."),
    ("letter-2019-09.html", "<title>Again</title><h1>HOPE</h1><p>Dear friends.<p>Rejoice."),
  ]).wordings() == ["Dear friends.Rejoice. x2"]
}
