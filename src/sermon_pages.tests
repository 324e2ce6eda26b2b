// Sermons and letters, from the markup to the results.
import ./results { Pages, Results, among_fillers, results }

const coin = "<p>A woman lights a lamp.</p><p>She does not rest.</p><p>So God searches.</p>"
const sheep = "<p>A shepherd leaves his flock.</p><p>He carries the stray.</p><p>So does God.</p>"
const prayer = "<p>In the name of the Father, and of the Son, and of the Holy Spirit.</p>"

const two_sermons: Pages = [
  ("sermons/2019-09-08.html", "<h1>Trinity 12</h1><p>Sunday 8 September 2019</p>{coin}"),
  ("sermons/2019-09-15.html", "<h1>Trinity 13</h1><p>Sunday 15 September 2019</p>{sheep}"),
]

// Shows each entry's kind, when it was published, and its title.
fn Results.titles(self) -> List<Text> {
  @entries.map(entry => "{entry.kind.name} {entry.published else ""} {entry.title}")
}

fn Results.ends_with(self, bodies: [Str]) -> Bool {
  @entries.size == bodies.size
    and every at in 0..bodies.size { @entries[at].html.ends_with(bodies[at]) }
}

test "a sermon that's named for its Sunday is one notice" {
  found = among_fillers(two_sermons)
  expect found.titles() == ["notice 2019-09-08 Trinity 12", "notice 2019-09-15 Trinity 13"]
  expect found.ends_with([coin, sheep]) and found.rows.size == 4
}

test "a prayer that opens two sermons stays in each" {
  found = among_fillers([
    ("2019-09-08.html", "<h1>Homily for Trinity 12</h1><p>Sunday 8 September 2019{prayer}{coin}"),
    (
      "2019-09-15.html",
      "<h1>The lost sheep</h1><p>A sermon preached on Sunday 15 September 2019{prayer}{sheep}",
    ),
  ])
  expect found.titles()
    == ["notice 2019-09-08 Homily for Trinity 12", "notice 2019-09-15 The lost sheep"]
  expect found.ends_with(["{prayer}{coin}", "{prayer}{sheep}"]) and found.rows.size == 4
}

test "letters that begin and end alike are one notice each" {
  letters = [coin, sheep].map(body => "<p>Dear friends,</p>{body}<p>With every blessing, Ann</p>")
  found = among_fillers([
    ("vicar/letter-2020-04-19.html", "<h1>Locked doors</h1><p>Sunday 19 April 2020{letters[0]}"),
    ("vicar/letter-2020-04-26.html", "<h1>On the road</h1><p>Sunday 26 April 2020{letters[1]}"),
  ])
  expect found.titles() == ["notice 2020-04-19 Locked doors", "notice 2020-04-26 On the road"]
  expect found.ends_with([letters[0], letters[1]]) and found.rows.size == 4
}

test "each sermon of a long page is one notice, titled by its first words" {
  source = """
    <h1>Sermons</h1><h2>Sunday 8 September 2019</h2>{coin}<h2>Sunday 15 September 2019</h2>{sheep}
    """
  found = among_fillers([("sermons.html", source)])
  expect found.titles()
    == ["notice 2019-09-08 A woman lights a lamp", "notice 2019-09-15 A shepherd leaves his flock"]
  expect found.ends_with([coin, sheep]) and found.rows.size == 5
}

// Each # is the sheet's day.
const notices =
  "<p>Flowers by house #.<p>Copies of the sermon are in the porch.<p>Coffee by house #."

test "the sheets beside the sermons are still cut, and their repeats merge" {
  sheet = "<h1>Trinity #</h1><p>Sunday # September 2019{notices}"
  weeks = [sheet.replace("#", "8"), sheet.replace("#", "15")]
  found = among_fillers(
    two_sermons
      + [("newsletter/2019-09-08.html", weeks[0]), ("newsletter/2019-09-15.html", weeks[1])]
  )
  expect found.of("Copies") == ["notice x2"] and found.of("by house").size == 4
  expect found.of("Trinity") == ["notice", "notice"]
  expect found.entries.size == 7 and found.rows.size == 14
}

test "a sheet whose date names a sermon is still a sheet, among the notices" {
  weeks = [
    "<h1>Trinity 12</h1><p>Sunday 8 September 2019{notices.replace("#", "8")}",
    "<h1>Trinity 13</h1><h2>Sunday 15 September 2019 - Sermon by the Bishop</h2>{notices}",
  ]
  found =
    among_fillers([("notices/2019-09-08.html", weeks[0]), ("notices/2019-09-15.html", weeks[1])])
  expect found.of("Copies") == ["notice x2"] and found.entries.size == 5 and found.rows.size == 12
}

// The test below writes sermons out in many ways, beside weekly sheets, and expects each back
// whole.

table Word    | text: Str {
  sermon      | "sermon"
  sermons     | "SERMONS"
  homily      | "Homily"
  homilies    | "homilies"
  reflection  | "reflection"
  reflections | "Reflections"
  letter      | "Letter"
  letters     | "letters"
}

// Where the page says what it holds. The $ is the word, and each # is the day.
table Sign | path: Str              | title: Str | date: Str {
  folder   | "$/2019-09-#.html"     | "@"        | "Sunday # September 2019"
  file     | "our_$2019-09-#.html"  | "@"        | "# September 2019"
  heading  | "talks/2019-09-#.html" | "$: @"     | "Sunday # September 2019"
  dateline | "talks/2019-09-#.html" | "@"        | "A $ given on Sunday # September 2019"
}

table Name | text: Str {
  feast    | "Trinity #"
  harvest  | "Harvest"
  own      | "Lost sheep #"
}

// The @ is the title, and the % is the date.
table Head   | markup: Str {
  over_plain | "<h1>@</h1><p>%"
  over_date  | "<h1>@</h1><h2>%</h2>"
  two_lines  | "<p><b>@<br>%</b>"
  beside     | "<h1>% - @</h1>"
  lesser     | "<h2>@</h2><h1>%</h1>"
  over_rule  | "<h1>@</h1><p>%<hr>"
  over_bold  | "<h1>@</h1><p>%<p><b>Luke 15</b>"
  bold_first | "<h1>@</h1><p><b>Luke 15</b><p>%"
}

// Each # is the day, so those without one are in other sermons too.
table Paragraph | text: Str {
  own           | "Here is thought #."
  prayer        | "In the name of the Father."
  greeting      | "Dear friends,"
  as_on_sheets  | "Copies of the sermon are in the porch."
  stressed      | "<strong>First,</strong> listen."
  other_words   | "See the notices in the bulletin."
}

data Sermon { word: Word, sign: Sign, name: Name, head: Head, paragraphs: List<Paragraph> }

fn Sermon.fill(self, form: Str, day: Str) -> Text {
  form.replace("$", @word.text).replace("@", @name.text).replace("#", day)
}

test "each sermon is one notice with its title and all of its text, and sheets are still cut" (
  sermons: [Sermon; 3],
) {
  var pages: Pages = [], expected = List<(Text, Text, Text)>()
  for at, sermon in sermons {
    day = (8 + 7 * at).zero_pad(2)
    (path, title) = (sermon.fill(sermon.sign.path, day), sermon.fill(sermon.sign.title, day))
    date = sermon.fill(sermon.sign.date, day)
    body = (sermon.paragraphs + [Paragraph.prayer, Paragraph.own])
      .map(paragraph => "<p>{paragraph.text.replace("#", day)}</p>")
      .join("")
    pages.push((path, "{sermon.head.markup.replace("@", title).replace("%", date)}{body}"))
    expected.push((path, title, body))

    sheet = "<h1>Trinity #</h1><p>Sunday # September 2019{notices}"
    pages.push(("weeks/2019-09-{day}.html", sheet.replace("#", day)))
  }

  found = among_fillers(pages)
  for at, (path, title, body) in expected {
    entries = found.entries.filter(entry => entry.sources.any(source => source.page == path))
    expect entries.map(entry => entry.kind.name) == ["notice"]
    expect entries[0].title.contains(title) and entries[0].html.ends_with(body)
    expect entries[0].published == "2019-09-{(8 + 7 * at).zero_pad(2)}"
  }

  from_sheets = found.entries.filter(entry => entry.sources[0].page.starts_with("weeks/"))
  expect from_sheets.map(entry => entry.sources.size) == [1, 3, 1, 1, 1, 1, 1]
}

data Preached { has_title: Bool, paragraphs: List<Paragraph> }

test "each sermon of a long page is one notice of its own Sunday" (
  sermons: [Preached; 3],
  word: Word,
) {
  (path, top) = each(("$.html", ""), ("a.html", "<h1>$</h1>"), ("news.html", "<h1>Our $</h1>"))
  date = each("<h2>Sunday # September 2019</h2>", "<p># September 2019")
  var source = top.replace("$", word.text), expected = List<Text>(), bodies = List<Text>()
  for at, sermon in sermons {
    day = (8 + 7 * at).zero_pad(2)
    body = ([Paragraph.own] + sermon.paragraphs).map(one => "<p>{one.text}</p>").join("")
    title = if sermon.has_title { "<h3>Harvest #</h3>" } else { "" }
    source.add("{date}{title}{body}".replace("#", day))
    bodies.push(body.replace("#", day))
    expected.push(
      "notice 2019-09-{day} {if sermon.has_title { "Harvest" } else { "Here is thought" }} {day}"
    )
  }

  found = among_fillers([(path.replace("$", word.text), source)])
  expect found.titles() == expected and found.ends_with(bodies.map(body => body[..]))
}

// Two weeks' pages with the same notices, which merge only if the pages aren't taken for sermons.
fn is_cut(path: Str, top: Str) -> Bool {
  pages = ["08", "15"].map(day => (path.replace("#", day), "{top}{notices}".replace("#", day)))
  among_fillers(pages).of("Copies") == ["notice x2"]
}

const sunday = "Sunday # September 2019"

test "a word for notices, in any of the three places, outweighs a word for sermons" {
  word = each(
    "notice",
    "Notices",
    "sheet",
    "SHEETS",
    "newsletter",
    "newsletters",
    "bulletin",
    "bulletins",
  )
  expect is_cut("{word}/2019-09-#.html", "<h1>Sermon #</h1><p>{sunday}")
  expect is_cut("sermons/2019-09-#.html", "<h1>Our {word} #</h1><p>{sunday}")
  expect is_cut("sermons/2019-09-#.html", "<h1>Trinity #</h1><h2>{sunday} - {word}</h2>")
}

test "only whole words count" {
  expect is_cut("sermonic/2019-09-#.html", "<h1>Lettering #</h1><p>{sunday}")
  expect not is_cut("sermons/worksheet-2019-09-#.html", "<h1>Unnoticed #</h1><p>{sunday}")
}

test "the words count nowhere else" {
  top = each(
    "<title>Sermon #</title><h1>Trinity #</h1><p>{sunday}",
    "<h1>Trinity #</h1><p>{sunday}<h3>Bishop's letter</h3><p>Read no. #<hr>",
    "<h1>Trinity #</h1><p>{sunday}<p>Sermon for {sunday}",
    "<h1>Trinity #</h1><p>Sermon series from 6 October 2019",
    "<h1>Trinity #</h1><p>Hello.<p>The sermon on # September is by Ann.",
    "<h1>Trinity #</h1><h2>Diary</h2><p>{sunday} - Sermon by Ann<h2>Notices</h2>",
  )
  expect is_cut("2019-09-#.html", top)
  expect is_cut("news#.html", "<h1>News</h1><p>Sermon series from 6 October 2019")
  expect not is_cut("sermons/2019-09-#.html", "<h1>Trinity #</h1><p>No notices on 6 October.")
}

test "the first of a page's weeks doesn't speak for the page" {
  weeks = "<h2>Sunday 8 September 2019 - Sermon by Ann</h2>Hello"
    + ["15", "22"].map(day => "<h2>{sunday}</h2>{notices}".replace("#", day)).join("")
  expect among_fillers([("news.html", "<h1>News</h1>{weeks}")]).of("Copies") == ["notice x2"]
}

test "a sermon needs no date but its file's, and may begin with a time of day" {
  expect not is_cut("sermons/2019-09-#.html", each("", "<p>At 6am they came."))
  found = among_fillers([("letters/2019-09-15.html", "<p>At 6am they came.{coin}")])
  expect found.titles() == ["notice 2019-09-15 At 6am they came"]
}

test "bold opening words neither title nor cut a sermon, unless nothing else parts the sermons" {
  body = "<p><strong>First,</strong> listen.</p><p><strong>Then,</strong> go.</p>"
  head = "Sunday 15 September 2019 - Trinity 13"
  found = among_fillers([("sermons/2019-09-15.html", "<h1>{head}</h1>{body}")])
  expect found.titles() == ["notice 2019-09-15 {head}"] and found.ends_with([body])
  expect among_fillers([("news/sermons.html", body)]).entries.size == 2
}

test "a letter may be filed a few days from its Sunday" {
  path = each("2019-09-13.html", "2019-09-16.html")
  expect among_fillers([(path, "<p>Letter for Sunday 15 September 2019{coin}")]).ends_with([coin])
}

const menu = "<p><a href=/>Home</a> <a href=s>Sermons</a> <a href=n>Notices</a></p>"

test "the site's banner and menu are set aside, and their words don't count" {
  frame = "<h1>{each("Sermons from St Mary's", "St Mary's newsletter")}</h1>{menu}"
  var pages: Pages = [("index.html", "{frame}Hello")]
  for day in ["08", "15"] {
    pages.push(
      ("2019-09-{day}.html", "{frame}<h2>Trinity #</h2><p>{sunday}{notices}".replace("#", day))
    )
    pages.push(
      ("a/2019-09-{day}.html", "{frame}<h2>Homily #</h2><p>{sunday}{coin}".replace("#", day))
    )
  }

  found = results(pages)
  expect found.of("Copies") == ["notice x2"] and found.of("A woman") == ["notice", "notice"]
  expect found.place_count("furniture") == 10
}

test "a heading that only the letters have counts, even if it's set aside as furniture" {
  source = "<h1>Vicar's letter</h1>{menu}<p>{sunday}<p>Dear friends,<p>Thought #."
  pages = ["08", "15", "22"].map(day => ("2019-09-{day}.html", source.replace("#", day)))
  found = among_fillers(pages)
  expect found.of("Dear friends") == ["notice", "notice", "notice"] and found.entries.size == 3
  expect found.texts_of("furniture").has("Vicar's letter")
}

test "a sermon keeps its title, whatever that says and whatever dates it lists" {
  title = each("Good news for the poor", "The Church", "Harvest")
  body = each(
    coin[..],
    "{coin}<p>Sunday 6 October - Gift day</p><p>Sunday 13 October - Visitors</p>"[..],
    "{coin}<p>13 September 2019</p>"[..],
  )
  found = among_fillers([
    ("sermons/2019-09-15.html", "<h1>{title}</h1><p>Sunday 15 September 2019{body}"),
  ])
  expect found.titles() == ["notice 2019-09-15 {title}"] and found.ends_with([body])
}

test "a heading over several sermons, or over a sermon's own heading, is a label" {
  (source, titles) = each(
    ("<h2>{sunday}</h2><h3>Coin</h3>{coin}", "Coin"),
    ("<p>{sunday}<h2>Coin</h2>{coin}", "Coin"),
    ("<h2>Coin</h2><p>{sunday}{coin}", "Coin"),
    (
      "<h2>1 September 2019 - Coin</h2>{coin}<h2>{sunday}</h2><p>Sheep",
      "1 September 2019 - Coin, Sheep",
    ),
  )
  found = among_fillers([("2019-09-15.html", "<h1>Sermons</h1>{source.replace("#", "15")}")])
  expect found.entries.map(entry => entry.title).join(", ") == titles
  expect found.texts_of("label") == ["Sermons"]
}

test "bold or dated lines part the sermons, unless the file name's day makes them one" {
  source = "<h1>Sermons</h1>" + each(
    "<p><b>Coin</b>{coin}<p><b>Sheep</b>{sheep}",
    "<p>1 September 2019 - Coin{coin}<p>8 September 2019 - Sheep{sheep}",
  )
  found = among_fillers([("news-2019-09.html", source)])
  expect found.entries.map(entry => entry.title) == ["Coin", "Sheep"]
  expect found.texts_of("label") == ["Sermons"]
  expect among_fillers([("2019-09-15.html", source)]).ends_with([sheep])
}

test "a diary under a letter is cut as usual, and the letter keeps its title" {
  head = each("<h1>{sunday} - Harvest</h1>", "<h1>Harvest</h1><p>{sunday}").replace("#", "15")
  diary = "<h2>Diary</h2><h3>Saturday 5 October</h3><p>Fair at 2pm<p>Quiz at 7pm"
  found = among_fillers([("letters/2019-09-15.html", "{head}{coin}{diary}")])
  expect found.of("") == ["notice", "event 2019-10-05 14:00", "event 2019-10-05 19:00"]
  expect found.entries[0].title.ends_with("Harvest") and found.entries[0].html.ends_with(coin)
}

test "a time in a sermon doesn't put it in the calendar" {
  source = "<h1>The lost sheep</h1><p>Sunday 15 September 2019<p>At 9am the shepherd left.<p>Amen."
  found = results([("sermons/2019-09-15.html", source)])
  expect found.titles() == ["notice 2019-09-15 The lost sheep"]
  expect found.ends_with(["<p>At 9am the shepherd left.</p><p>Amen.</p>"])
  expect found.place_count("kind") == 1 and found.rows.size == 2
}

// Each # is the day, and the @ is the sermon's text.
table Layout | path: Str                | markup: Str {
  filed      | "sermons/2019-09-#.html" | "<h1>Coin #</h1><p>Sunday # September 2019@"
  undated    | "sermons/coin#x.html"    | "<h1>Coin #</h1>@"
  alone      | "sermons/coin#x.html"    | "<h1>Coin #</h1><p>Sunday # September 2019@"
  dated      | "sermons.html"           | "<h2>Sunday # September 2019</h2><h3>Coin #</h3>@"
  untitled   | "sermons.html"           | "<h2># September 2019</h2><p>Coin #.@"
  titled     | "news/letters.html"      | "<h2>Coin #</h2><p># September 2019@"
}

table Occasion | text: Str {
  time         | "At 9am the shepherd left."
  listed       | "9am was the hour."
  times        | "He left at 9am, and is home by 5pm."
  date         | "Come on 5 October 2019 at 7pm."
  dates        | "Come on 5 October 2019 or 12 October 2019."
  gathering    | "The wedding is on 5 October 2019."
}

test "only a diary has events on a page of sermons, and what might be one is listed once" (
  layout: Layout,
  occasions: [Occasion; 2],
  has_diary: Bool,
) {
  var pages = Map<Text, Text>()
  for at, occasion in occasions {
    day = (8 + 7 * at).zero_pad(2)
    pages.get_or_insert(layout.path.replace("#", day), "")
      .add(layout.markup.replace("#", day).replace("@", "<p>{occasion.text}<p>Thought {day}."))
  }

  diary = if has_diary { "<h1>Diary</h1><p>2 November 2019 - Fair at 2pm" } else { "" }
  sources = pages.map((path, source) => (copy path, "{source}{diary}"))
  found = among_fillers(sources)
  expect found.entries.filter(entry => entry.kind is :event).map(entry => entry.title)
    == List.filled(if has_diary { 1 } else { 0 }, Text("Fair at 2pm"))

  for entry in found.entries.filter(each => each.title.starts_with("Coin")) {
    topics = found.rows.filter(row => row.finding.entry == entry.id).map(row => row.finding.topic)
    expect entry.date is none and entry.time is none
    expect not topics.has("event_day") and not topics.has("event_time")
    if entry.kind is :notice { expect topics.count(topic => topic == "kind") == 1 }
  }
}
