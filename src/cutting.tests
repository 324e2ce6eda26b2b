import ./page_facts { PageKind }
import ./reader

// Shows each entry as its dateline in brackets, if it has one, and then its blocks.
fn entries(source: Str, kind: PageKind = :news) -> List<Text> {
  content = reader.read("a.html", source).blocks
  var found = List<Text>()
  for at, use in cut(content, PageFacts { kind }, none) {
    text = content[at].text()
    match use {
      :starts_entry(context) => found.push(
        if context.setting.dateline?.text is some(date) { "[{date}] {text}" } else { text }
      )
      :continues_entry => found[found.size - 1].add("/{text}")
      :omitted(_) | :furniture => {}
    }
  }

  found
}

test "a page about one thing isn't cut" {
  expect entries("<h1>About</h1>A<hr><h2>B</h2>C<p>Updated 3 May 2019", :single) == ["About/A/B/C"]
}

test "headings, bold lines and rules cut a news page" {
  expect entries("<h1>Parish News</h1><h3>A</h3>a<p>aa<p><b>B</b><br>b<hr>c<p>* * *<p>d")
    == ["A/a/aa", "B/b", "c", "d"]
}

test "without titles, each paragraph of a sheet is an entry" {
  expect entries("<h2>Notices</h2><p>a<br>aa<p><b>B:</b> b<br><b>C:</b> c<p>Bring:<li>d<li>e")
    == ["a/aa", "B: b", "C: c", "Bring:/d/e"]
}

test "a story runs from its dateline to the next, but a Sunday heads a week's notices" {
  source = "<h1>From the vicar</h1><h2>12 March 2019</h2><p>a<p>b<h2>10 March 2019</h2><p>c<p>d"
  expect entries(source) == ["[12 March 2019] a/b", "[10 March 2019] c/d"]
  expect entries(source.replace("10 March", "Sun 10 March"))
    == ["[12 March 2019] a/b", "[Sun 10 March 2019] c", "[Sun 10 March 2019] d"]
  expect entries(source.replace("12 March", "17 March")).size == 4
  expect entries("<p>12 March 2019 - a<p>b<p>5 March 2019 - c")
    == ["12 March 2019 - a/b", "5 March 2019 - c"]
}

test "a date may stand above a title or below it" {
  expect entries("<p>12 March 2019<h3>A</h3>a<p>5 March 2019<h3>B</h3>b")
    == ["[12 March 2019] A/a", "[5 March 2019] B/b"]
  expect entries("<h3>A</h3>12 March 2019<p>a<h3>B</h3>b<p>Posted 5 March 2019")
    == ["A/12 March 2019/a", "B/b/Posted 5 March 2019"]
}

test "an event keeps its own date line, and its last bold words" {
  expect entries(
    "<p><b>Fete<br>Saturday 15 June, 2pm</b><br>Stalls<p><b>All welcome!</b><h3>B</h3>"
  ) == ["Fete/Saturday 15 June, 2pm/Stalls/All welcome!", "B"]
  expect entries("<p>Join us on<br>Saturday 15 June<br>for the fete")
    == ["Join us on/Saturday 15 June/for the fete"]
}

test "each line of a diary is an entry" {
  expect entries("<h3>Holy Week</h3>Thu 18 April Mass<br>Fri 19 April Vigil<h3>B</h3>b")
    == ["Thu 18 April Mass", "Fri 19 April Vigil", "B/b"]
  expect entries("<b>Tue 12 March</b><br>10am Mass<br>7pm PCC<h2>B</h2>b", :diary)
    == ["[Tue 12 March] 10am Mass", "[Tue 12 March] 7pm PCC", "B/b"]
}

test "a title with its own date ends the dateline above it" {
  expect entries("<b>5 May 2014</b><br>a<p><b>21 April 2014 - B</b><br>b")
    == ["[5 May 2014] a", "21 April 2014 - B/b"]
}

test "the name of a Sunday isn't the title of its notices" {
  name = each("<br><b>Baptism of Christ</b>", "<h3>First Sunday of Epiphany</h3>")
  expect entries("<b>13 January 2019</b>{name}<p>a<p>b")
    == ["[13 January 2019] a", "[13 January 2019] b"]
}
