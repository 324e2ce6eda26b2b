fn texts(source: Str) -> List<Text> { read("a.html", source).blocks.map(block => block.text()) }

fn omissions(source: Str) -> List<Text> {
  read("a.html", source).omitted.map(each => "{each.reason.name}: {each.block.text()}")
}

test "blocks end at elements and line breaks, whether or not tags are closed" {
  expect texts("<H2>Fete</h3>Tea&nbsp;&amp;\n <b>ca</b>ke<p>One<br>Two<ul><li>a<li>b</ul>")
    == ["Fete", "Tea & cake", "One", "Two", "a", "b"]
  expect texts("<pre>a\nb</pre></div></b>c") == ["a", "b", "c"]
  expect texts("<p>&nbsp;</p>") == []
}

test "a block knows its line, its role and what comes before it" {
  page = read("a.html", "<title> The\nnews</title><h2>A<p>\nB<br>C<br><br>\nD<hr><li>E")
  expect page.title == "The news"
  expect page.blocks.map(block => (block.line, block.role, block.gap)) == [
    (2, :heading(2), :paragraph),
    (3, :paragraph, :paragraph),
    (3, :paragraph, :line_break),
    (4, :paragraph, :paragraph),
    (4, :list_item, :rule),
  ]
}

test "a heading may be wrapped around a paragraph" {
  expect read("a.html", "<h2><p align=center>Fete</p></h2>").blocks[0].role == :heading(2)
}

test "a row of data is one block, but a table that lays out the page isn't" {
  expect texts("<table><tr><td>Sunday<td>8am<tr><td>Friday</td><td>noon</td></tr></table>")
    == ["Sunday | 8am", "Friday | noon"]
  expect texts("<table><tr><td>Home<br>News<td>Welcome</table>") == ["Home", "News", "Welcome"]
}

test "links are given from the top of the site" {
  source = `See <a href="../My Rota.pdf">the rota</a> or <a href="https://example.org/">this</a>`
  expect read("news/2019/a.html", source).blocks[0].spans == [
    Span { text: "See " },
    Span { text: "the rota", link: "/news/My%20Rota.pdf" },
    Span { text: " or " },
    Span { text: "this", link: "https://example.org/" },
  ]
}

test "what a reader can't see, or an import can't hold, is set aside" {
  source = """
    <!DOCTYPE html><title>Home</title><script>go()</script><!-- Old notice -->
    <p>At <s>7pm</s> 8pm <img src=a.gif alt=Cross> <a href="javascript:go()">here</a>
    <p style="display:none">Draft<p>Shown
    """
  expect texts(source) == ["At 8pm here", "Shown"]
  expect omissions(source) == [
    "window_title: Home",
    "code: go()",
    "comment: Old notice",
    "struck_out: 7pm",
    "picture: <img> src: a.gif alt: Cross",
    "unusable_link: javascript:go()",
    "hidden: Draft",
  ]
}

const tags: List<Text> = [
  "p", "b", "h2", "li", "br", "hr", "table", "tr", "td", "s", "pre", "nav", "a href=x",
  "div hidden",
]

type Piece = start(u8) | end(u8) | word

test "every word is read exactly once, however the tags are nested" (pieces: List<Piece>) {
  var source = "", words = List<Text>()
  for at, piece in pieces {
    match piece {
      :start(tag) => source.add("<{tags[tag % tags.size]}>")
      :end(tag) => source.add("</{tags[tag % tags.size]}>")
      :word => {
        words.push("w{at}")
        source.add(" w{at} ")
      }
    }
  }

  page = read("a.html", source)
  all_text = (page.blocks + page.omitted.map(each => each.block)).map(block => block.text())
  found = all_text.join(" ").words().list().filter(word => word.starts_with("w"))
  expect found.map(word => "{word}").sorted() == words.sorted()
}
