import csv
import ./results { Pages, results }

// Returns the rows below the header, as a spreadsheet would read them.
fn sheet_of(pages: Pages) -> List<List<Text>> {
  copy csv.rows(to_csv(results(pages).rows), ',')[1..]
}

test "guesses come before omissions, and a repeated finding is one row" {
  source = "<nav>Menu</nav><h3>Supper</h3>Sat 5 Oct, 7pm. <a href=menu.pdf>Food</a><img src=a.gif>"
  sheet =
    sheet_of([("2019-09-22.htm", source), ("2019-09-29.htm", "{source}<h3>Roof</h3>It leaks")])
  expect sheet.map(row => row[1]).chunks_by(topic => topic).map(run => run[0])
    == ["old_link", "year_filled", "page_date", "merged", "picture", "furniture"]
  expect sheet[1][2..4] == ["Sat 5 Oct", "2019-10-05"]
  expect sheet[1][5..] == ["supper", "2", "2019-09-22.htm:1, 2019-09-29.htm:1", ""]
}

test "a link into the old site comes before the guesses" {
  sheet = sheet_of([("news.htm", "<p>See our <a href=fees.pdf>fees</a>.")])
  expect sheet.map(row => "{row[0]} {row[1]}") == ["check old_link", "guessed title"]
}

test "every row that needs a person is above every other row" (topics: List<Topic>) {
  source = "<nav>Menu</nav><p><a href=a.pdf>Rota</a><p>Quiz tomorrow<img src=a.gif>"
  found = results([("news-a.htm", source), ("news-b.htm", source)])
  doubts = topics.map(topic => Doubt { topic, place: "a.htm", text: "a" })
  sheet = csv.rows(to_csv(rows(found.migrated, found.entries, doubts)), ',')
  actions = sheet[1..].map(row => row[0])
  expect actions.first_items(actions.count(each => each == "check")).all(each => each == "check")
}

test "entries that look alike but weren't merged are pointed out" {
  sheet = sheet_of([
    (
      "news.htm",
      "<h3>Quiz</h3>5 May 2019, 7pm<h3>Quiz</h3>5 May 2019, 8pm<h3>Quiz</h3>9 May 2019, 8pm",
    ),
  ])
  expect sheet.map(row => (row[1], row[3], row[6])) == [("look_alike", "quiz quiz-2", "2")]
}

test "look-alikes keep their place among the rows to check" {
  source = "<h3>Quiz</h3>5 May, 7pm<h3>Quiz</h3>Bring a <a href=pen.htm>pen</a>"
  expect sheet_of([("news.htm", source)]).map(row => row[1])
    == ["year_missing", "look_alike", "old_link"]
}

test "the last column is for my answers" {
  expect to_csv([]) == "\u{feff}action,topic,text,outcome,advice,entry,times,where,answer\r\n"
}

test "a page's text can't become a formula" {
  expect sheet_of([("a.htm", "<h1>A</h1><!-- =cmd() -->")])[0][2] == "'=cmd()"
}

test "the address of a magazine isn't lost with its dateline" {
  source = "<p>Hello<p><a href=https://example.org/march>Magazine for March 2019</a>"
  expect sheet_of([("news.htm", source)]).any(row => row[3] == "https://example.org/march")
}

// The # is the start of a link.
const linked: [Str] = [
  "<h1>#News</a></h1>",
  "<h2>#Diary</a></h2>",
  "<h2>#10 March 2019</a></h2>",
  "<h3>#Roof</a></h3>",
  "<p>#March 2019</a>",
  "<p>See #this</a>",
  "<p>#***</a>",
  "<p>Updated 3 May 2019 by #Ann</a>",
]

test "each link on a page is in the import or on the review list" (picks: List<u8>) {
  var source = ""
  for at, pick in picks {
    source.add(linked[pick % linked.size].replace("#", "<a href=https://example.org/{at}x>"))
  }

  found = results([("news.htm", source)])
  written = records.to_json(found.entries) + to_csv(found.rows)
  for at in 0..picks.size { expect written.contains("example.org/{at}x") }
}
