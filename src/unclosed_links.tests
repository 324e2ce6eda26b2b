// Links that are never closed.
import ./reader
import ./results { results }

test "an unclosed link in the menu doesn't take in the page" {
  menu = "<a href=index.html>Home | <a href=news.html>News</a> | <a href=hall.html>Hall hire</a>\n"
  news = "<h1>Parish news</h1><h2>The roof</h2><p>It is mended.<h2>The gate</h2><p>It needs paint."
  found = results([
    ("index.html", "{menu}<h1>Welcome</h1><p>We are a friendly church.</p>"),
    ("hall.html", "{menu}<h1>Our hall</h1><p>It seats 80.</p>"),
    ("news.html", "{menu}{news}"),
  ])
  expect found.of("href") == [] and found.totals() == (2, 0, 2, 2)
}

// The other tags are left open, since an end tag may close a link too.
type Piece = link | anchor | end_of_link | bold | division | line_break | word

test "a word has the link that was opened last, unless that has been closed" (pieces: List<Piece>) {
  var source = "", link: Text? = none, is_bold = false, expected = List<(Text, Text?, Bool)>()
  for at, piece in pieces {
    source.add(match piece {
      :link => "<a href=/{at}>"
      :anchor => "<a name=n{at}>"
      :end_of_link => "</a>"
      :bold => "<b>"
      :division => "<div>"
      :line_break => "<br>"
      :word => " w{at} "
    })

    match piece {
      :link => link = "/{at}"
      :anchor => link = none
      :end_of_link => (link, is_bold) = (none, false)
      :bold => is_bold = true
      :word => expected.push(("w{at}", link, is_bold))
      else => {}
    }
  }

  var found = List<(Text, Text?, Bool)>()
  for span in reader.read("a.html", source).blocks.flat_map(block => block.spans) {
    for word in span.text.words() { found.push((word, span.link, span.is_bold)) }
  }

  expect found.map(each => (each.0, each.1)) == expected.map(each => (each.0, each.1))

  // The next link ends nothing else. An </a> may end the emphasis inside its link.
  for at, word in expected { expect found[at].2 or not word.2 }
}
