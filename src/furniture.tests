import ./reader

const menu = "<p><a href=/>Home</a> | <a href=n>News</a> | <a href=c>Contact</a></p>"

// Returns the text that's left on each page. A page is an issue if it has the word "Week".
fn content(sources: [Text]) -> List<Text> {
  pages = sources.map(source => reader.read("a.html", source))
  marks = find(pages, sources.map(source => source.contains("Week")), none)
  List.filled_by(pages.size, at => {
    kept = List.filled_by(marks[at].size, index => index).filter(index => not marks[at][index])
    kept.map(index => pages[at].blocks[index].text()).join("/")
  })
}

test "a banner, a menu and a footer are furniture, though the year changes" {
  sources =
    List.filled_by(3, n => "<h1>St Mary</h1>{menu}<p>Text {n}<p>Tel 01234<p>© {2017 + n} PCC")
  expect content(sources) == ["Text 0", "Text 1", "Text 2"]
}

test "one page has no furniture, and two have what they share" {
  expect content(["{menu}A"]) == ["Home | News | Contact/A"]
  expect content(["{menu}A", "{menu}B"]) == ["A", "B"]
  expect content([]) == []
  expect content(["", ""]) == ["", ""]
}

test "a menu that was edited by hand is still a menu" {
  list = "<li><a href=/>Home</a><li><a href=n>News</a><li><a href=c>Contact</a></ul>"
  expect content([
    "A{list}a",
    "B{list}b",
    "C{list}c",
    "D{list.replace("<a href=c>Contact</a>", "Contact")}d",
    "E{list.replace("<li><a href=n>", "<li><a href=l>Lent</a><li><a href=n>")}e",
    "F{menu.replace("</p>", " | <a href=l>Lent</a></p>")}f",
  ]) == ["A/a", "B/b", "C/c", "D/d", "E/e", "F/f"]
}

test "an older banner and footer, on a few pages, are furniture too" {
  older = List.filled_by(3, n => "<p>Old banner{menu}Old {n}<p>More {n}<hr>Ring the vicarage")
  newer = List.filled_by(5, n => "{menu}New {n}")
  expect content(older + newer)[..4] == ["Old 0/More 0", "Old 1/More 1", "Old 2/More 2", "New 0"]
}

test "an announcement on every issue isn't furniture, even beside the footer" {
  notice = each(
    "<p>Choir on Thursdays",
    "<h3>Help</h3>Helpers are wanted",
    "<p>Fete 15 June",
    "<p>Helpers are wanted",
    "<p><a href=b>Book here</a>",
  )
  sources = List.filled_by(4, n => "{menu}<p>Week {n}{notice}<p>© PCC")
  kept = reader.read("a.html", notice).blocks.map(block => block.text()).join("/")
  expect content(sources + ["{menu}About<p>© PCC"])[0] == "Week 0/{kept}"
}

test "repeated text or a repeated link in the middle of a page is content" {
  sources = List.filled_by(3, n => "A{n}<p>Welcome<p><a href=b>Book here</a><p>B{n}")
  expect content(sources)[0] == "A0/Welcome/Book here/B0"
}

test "copies of one page keep their text" {
  copies = List.filled_by(3, _ => "{menu}<h2>Fees</h2>Weddings cost £500<p>© PCC")
  others = List.filled_by(4, n => "{menu}Text {n}<p>© PCC")
  expect content(copies + others)[0] == "Fees/Weddings cost £500"
  expect content(["Weddings cost £500", "Weddings cost £500"])[0] == "Weddings cost £500"
}

test "the first title of every issue isn't a banner" {
  sources = List.filled_by(3, n => "<h3>Supper</h3>Week {n}")
  expect content(sources)[0] == "Supper/Week 0"
}

test "a last-updated line doesn't hide the footer above it" {
  sources = List.filled_by(3, n => "Text {n}<p>Tel 01234<p>Last updated {n + 1} May 2019")
  expect content(sources)[0] == "Text 0/Last updated 1 May 2019"
}
