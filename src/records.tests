import csv
import ./results { results }

fn records_of(source: Str) -> List<Record> { results([("news.html", source)]).entries }

test "the body keeps paragraphs, lists, emphasis and links" {
  source = "<h3>Roof</h3><font color=red>It <b>leaks</b></font><br>badly<li><a href='a.pdf?x=1&y'>Plan</a><li><i>Cost</i>"
  expect records_of(source)[0].html
    == "<p>It <strong>leaks</strong><br>badly</p><ul><li><a href='/a.pdf?x=1&amp;y'>Plan</a></li><li><em>Cost</em></li></ul>"
}

test "an item that was cut out of a list becomes a paragraph" {
  expect records_of("<ul><li>a<li>b</ul>").map(each => each.html) == ["<p>a</p>", "<p>b</p>"]
}

test "nothing in the body can run" {
  source = "<p onclick=go()>&lt;script&gt; <a href=' JaVaScript:go()'>x</a><script>go()</script>"
  expect records_of(source)[0].html == "<p>&lt;script&gt; x</p>"
}

test "each record has its own id" {
  expect records_of("<h3>Fête 2</h3>a<h3>Fete</h3>b<h3>Fete!</h3>c<h3>Пасха</h3>d")
      .map(each => each.id)
    == ["fete-2", "fete", "fete-3", "notice"]
}

test "an event as JSON" {
  entry = json.parse(to_json(records_of("<h2>10 March 2019</h2><h3>Quiz</h3>Sat 16 March, 7-9pm")))
    .at("entries")
    .item(0)
    .json()
  expect json.parse(entry).at("date").text() == "2019-03-16"
  expect json.parse(entry).at("end_time").text() == "21:00"
  expect json.parse(entry).at("kind").text() == "event"
}

test "an event as CSV, with a title that mustn't run as a formula" {
  rows =
    csv.rows(to_csv(records_of("<h2>10 March 2019</h2><h3>=Quiz</h3>Sat 16 March, 7-9pm")), ',')
  expect rows[1] == [
    "quiz",
    "event",
    "'=Quiz",
    "",
    "2019-03-10",
    "2019-03-16",
    "",
    "19:00",
    "21:00",
    "<p>Sat 16 March, 7-9pm</p>",
    "news.html",
  ]
}
