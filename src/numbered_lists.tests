// Numbered lists, from the markup to the results.
import html
import ./results { results }

fn bodies(path: Str, source: Str) -> List<Text> {
  results([(path, source)]).entries.map(entry => entry.html)
}

test "a numbered list keeps its numbers" {
  items = "<li>Have your banns read.</li><li>Choose your hymns.</li>"
  source = "<h1>Weddings</h1><p>Once you have met the vicar:</p><ol start=\"3\">{items}</ol>"
  expect bodies("weddings.html", source)
    == ["<p>Once you have met the vicar:</p><ol start='3'>{items}</ol>"]
}

// Each # is the item's word.
table Item   | markup: Str {
  closed     | "<li>#</li>"
  unclosed   | "<li>#"
  wrapped    | "<li><p>#</p>"
  two_lines  | "<li>#<br>more"
  paragraphs | "<li><p>#<p>more"
  bullets    | "<li>#<ul><li>a<li>b</ul>more"
  numbers    | "<li>#<ol><li>a<li>b</ol>"
  stray_end  | "<li>#</font>"
  renumbered | "<li value=20>#"
  empty      | "<li></li>"
}

type Start = Int where -1 <= it <= 12
data Steps { start: Start?, is_reversed: Bool, items: List<Item> }

// The @ is the lists.
table Place | path: Str                 | markup: Str {
  page      | "weddings.html"           | "<h1>Weddings</h1>@"
  bare      | "weddings.html"           | "@"
  titled    | "news.html"               | "<h1>News</h1><h2>Weddings</h2>@"
  story     | "news.html"               | "<h2>12 March 2019</h2>@"
  sermon    | "sermons/2019-09-15.html" | "@"
}

// Shows each word that begins with x, and the number that a browser would put before it.
fn numbers_in(markup: Str) -> List<Text> {
  var tokens = html.tokenizer(markup), found = List<Text>(), next: Int? = none, shown = ""
  while tokens.next() is some(token) {
    match token {
      :start(tag) => match tag.name {
        "ol" => next = (tag.get("start") else "1").to_int()
        "li" => {
          shown = next.map(number => "{number}") else "bullet"
          next = next.map(number => number + 1)
        }
        else => shown = ""
      }
      :end(name) => if name == "ol" { next = none }
      :text(text) => if text.starts_with("x") { found.push("{shown}. {text}") }
      :comment(_) => {}
    }
  }

  found
}

test "each item of a numbered list has the number that it had" (lists: [Steps; 2], place: Place) {
  var source = "<font face=Arial>", expected = List<Text>()
  for list, steps in lists {
    start = steps.start.map(number => " start={number}") else ""
    source.add("<ol{start}{if steps.is_reversed { " reversed" } else { "" }}>")
    var number = steps.start else if steps.is_reversed { steps.items.size } else { 1 }
    for at, item in steps.items {
      if item is :renumbered { number = 20 }
      source.add(item.markup.replace("#", "x{list}y{at}"))
      if item is not :empty { expected.push("{number}. x{list}y{at}") }
      number += if steps.is_reversed { -1 } else { 1 }
    }

    source.add("</ol>")
  }

  found = bodies(place.path, place.markup.replace("@", source))
  expect numbers_in(found.join("")) == expected
}

test "an item's paragraphs and its own lists take no number" {
  source = "<h1>A</h1><ol><li><p>a<p>b<li>c<ul><li>d</ul>e<li>f</ol>"
  expect bodies("a.html", source) == [
    "<ol><li>a<br>b</li><li>c</li></ol><ul><li>d</li></ul><p>e</p><ol start='3'><li>f</li></ol>",
  ]
}

test "weekly notices that are cut from a numbered list are as those from bullets" {
  items = each(
    "<li>Flowers<li>Coffee",
    "<li>Flowers",
    "<li>Flowers<br>by Ann<li>Bring:<li>cake",
    "<li><b>Flowers</b><br>by Ann<li><b>Coffee</b><br>by Bob<br>and Cy",
    "<li>12 September 2019 - Roof<li>13 September 2019 - Organ",
  )
  expect bodies("2019-09-15.html", "<ol start=3>{items}</ol>")
    == bodies("2019-09-15.html", "<ul>{items}</ul>")
}

test "a notice that's cut from one list keeps the numbers of another" {
  expect bodies("2019-09-15.html", "<ol><li><b>Weddings</b><br>Do this:<ol><li>a<li>b</ol></ol>")
    == ["<ul><li>Do this:</li></ul><ol><li>a</li><li>b</li></ol>"]
}

test "a start is read as a browser reads it" {
  (start, tag) = each(
    (" 3.", "<ol start='3'>"),
    ("+3rd", "<ol start='3'>"),
    ("é", "<ol>"),
    ("-", "<ol>"),
    ("9999999999", "<ol>"),
  )
  expect bodies("a.html", "<ol start='{start}'><li>a</ol>") == ["{tag}<li>a</li></ol>"]
}
