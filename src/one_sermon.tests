// A page with just one sermon, from the markup to the results.
import ./results { Results, results }

// Shows each entry's kind, when it was published, its title and its text.
fn Results.shown(self) -> List<Text> {
  @entries.map(entry => "{entry.kind.name} {entry.published else ""} {entry.title}: {entry.html}")
}

test "a subheading or a rule doesn't cut a sermon" {
  text = "<p>In the name of the Father.</p><h2>The shepherd</h2><p>He left the flock.</p>"
  found = results([("sermons/2019-09-15.html", "<h1>The lost sheep</h1>{text}<hr><p>Amen.</p>")])
  expect found.shown() == ["notice 2019-09-15 The lost sheep: {text}<p>Amen.</p>"]
  expect found.rows.size == 1
}

test "a sermon that only its top line dates is a notice of that day" {
  text = "<p>Sunday 15 September 2019</p><p>She swept.</p><h2>The lamp</h2><p>She lit it first.</p>"
  found = results([("sermons/coin.html", "<h1>The lost coin</h1>{text}")])
  expect found.shown() == ["notice 2019-09-15 The lost coin: {text}"]
  expect found.place_count("posting_date") == 1 and found.rows.size == 1
}

table Filing | path: Str                 | has_day: Bool {
  by_day     | "sermons/2019-09-15.html" | true
  by_month   | "sermons/2019-09/a.html"  | false
  by_name    | "sermons/coin.html"       | false
  in_news    | "news/letter.html"        | false
}

// Each # is the sermon's day.
table Head    | markup: Str {
  title       | "<h1>Coin</h1>"
  over_plain  | "<h1>Coin</h1><p>#"
  over_date   | "<h1>Coin</h1><h2>#</h2><hr>"
  under_date  | "<p>#<h1>Coin</h1>"
  bold        | "<p><b>Coin<br>#</b>"
  preached    | "<h1>Coin</h1><p>Preached on #"
  after_words | "<p>Preached on #<h1>Coin</h1>"
  labeled     | "<h1>Sermons</h1><h2>Coin</h2><p>#"
  stamped     | "<p>Last updated 3 May 2020<h1>Coin</h1><p>#"
}

// Each # is a word that's nowhere else.
table Piece  | markup: Str {
  paragraph  | "<p>So #."
  subheading | "<h2>On #</h2>"
  lesser     | "<h3>On #</h3>"
  greater    | "<h1>On #</h1>"
  bold_line  | "<p><b>On #</b>"
  lead_in    | "<p><b>First,</b> #."
  rule       | "<hr><p>Amen #."
  stars      | "<p>* * *<p>So #."
  item       | "<ul><li>#</ul>"
  timed      | "<p>At 9am # left."
  regular    | "<p>Give us our daily #."
  dated      | "<p>6 October 2019 - Gift day #."
  news       | "<h2>Good news, #</h2>"
  ahead      | "<h2>In three days, #</h2>"
}

test "a page with one sermon gives one notice, with its title, its day and all of its text" (
  filing: Filing,
  head: Head,
  pieces: List<Piece>,
) {
  if head is :title and not filing.has_day { return }
  var source = "{head.markup.replace("#", "Sunday 15 September 2019")}<p>She swept."
  for at, piece in pieces { source.add(piece.markup.replace("#", "zq{at}z")) }

  found = results([(filing.path, source)])
  expect found.entries.map(entry => "{entry.kind.name} {entry.published else ""} {entry.title}")
    == ["notice 2019-09-15 Coin"]
  for at in 0..pieces.size { expect found.entries[0].html.contains("zq{at}z") }
  expect found.place_count("posting_date") == if filing.has_day { 0 } else { 1 }
  expect found.place_count("kind") <= 1
    and (found.place_count("kind") == 1 or not pieces.has(:timed))
}

test "a page with another date or a diary is cut at its subheadings" {
  rest = each(
    "<h2>Gift day, 6 October</h2><p>Come.",
    "<p><b>Gift day, 6 October</b><p>Come.",
    "<p>6 October 2019<p>Come.",
    "<h2>Diary</h2><p>Come.",
    "<h2>This week</h2><p>Come.",
  )
  source = "<h1>Coin</h1><p>She swept.<h2>Lamp</h2><p>She lit it.{rest}"
  expect results([("sermons/2019-09-15.html", source)]).entries[0].html == "<p>She swept.</p>"
}

test "a title isn't lost to the first of several subheadings, or to dates in the text" {
  text = each(
    "<h2>Lamp</h2><p>She lit it.<h2>Broom</h2><p>She swept.",
    "<p>Sunday 15 September 2019<h2>Lamp</h2><p>She lit it.<h2>Broom</h2><p>She swept.",
    "<p>She swept.<p>5 October - Fair<p>12 October - Quiz",
  )
  found = results([("sermons/2019-09-15.html", "<h1>Coin</h1>{text}")])
  expect found.entries.map(entry => entry.title) == ["Coin"]
}

test "a title such as this week's sermon makes no diary" {
  source = "<h1>This week's sermon</h1><h2>Sunday 15 September 2019</h2><p>At 9am he left.<hr>Amen."
  expect results([(each("a.html", "2019-09-15.html"), source)]).of("") == ["notice"]
}

test "the year of a sermon's day is filled in or reported as any other is" {
  (path, date, published, topic) = each(
    ("sermons/2019/coin.html", "Sunday 15 September", "2019-09-15", "year_filled"),
    ("sermons/2019/coin.html", "Monday 15 September", "2019", "year_missing"),
    ("sermons/coin.html", "Sunday 15 September", "", "year_missing"),
    ("sermons/coin.html", "8/9/2019", "2019-09-08", "date_order"),
  )
  head = each("<h1>Coin</h1><p>{date}", "<p>{date}<h1>Coin</h1>")
  found = results([(path, "{head}<p>She swept.<hr>Amen.")])
  expect found.of("") == ["notice"] and (found.entries[0].published else "") == published
  expect found.place_count(topic) == 1
}

test "one sermon on the pages of two days is a notice of each, and a spare copy is a repeat" {
  pages = ["2019-09-08", "2019-09-15", "2019-09-15 copy"].map(name => "sermons/{name}.html")
  found = results(pages.map(path => (path, "<h1>Coin</h1><p>She swept.")))
  expect found.of("") == ["notice", "notice x2"]
}
