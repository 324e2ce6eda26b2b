// Scripts and formulas, from wherever a page can put them to the files that are written.
import csv
import html
import ./records
import ./results { results }
import ./review

const schemes: [Str] = [
  "javascript", "JaVaScRiPt", "vbscript", "data", "file", "blob", "view-source",
]

// A browser skips each of these, or reads it as the letter or the colon that it stands for.
const disguises: [Str] = ["", " ", "\t", "\n", "\r", "\u{1}", "\u{0}", "&#9;", "&#x0A;", "&Tab;"]
const colons: [Str] = [":", "&#58;", "&colon;", "://", "://old-site.invalid/%0a"]

const payloads: [Str] = [
  "&lt;script&gt;go()&lt;/script&gt;",
  "&lt;img src=x onerror=go()&gt;",
  "<img src=x onerror=go()>",
  "<script>go()</script>",
  "<svg onload=go()><script>go()</script></svg>",
  "<b onmouseover=go() style='x:expression(go())'>Bold</b>",
  "<iframe srcdoc='<script>go()</script>'></iframe>",
  "<textarea></textarea><script>go()</script>",
  "<xmp><script>go()</script></xmp>",
  "<![CDATA[<script>go()</script>]]>",
  "<!--><script>go()</script>-->",
  "<<script>script>go()",
  "<a href=\"x' onclick='go()\">Quote</a>",
  "<a href='https://example.org/\"><script>go()</script>'>Quote</a>",
  "<a href=\"mailto:a' onclick='go()\">Quote</a>",
]

data Address { scheme: u8, before: u8, inside: u8, split: u8, colon: u8 }
type Attack = link(Address) | payload(u8)

fn pick(all: [Str], number: u8) -> Str { all[number % all.size] }

fn Attack.source(self) -> Text {
  match self {
    :payload(number) => pick(payloads, number)
    :link(address) => {
      scheme = pick(schemes, address.scheme)
      split = address.split % scheme.size
      disguised = "{scheme[..split]}{pick(disguises, address.inside)}{scheme[split..]}"
      href = "{pick(disguises, address.before)}{disguised}{pick(colons, address.colon)}go()"
      "<a href=\"{href}\">Link</a>"
    }
  }
}

// The # is what's hostile.
table Spot  | markup: Str {
  paragraph | "<p>#"
  title     | "<h3>#</h3>Text"
  subtitle  | "<h2>Roof</h2><h3>#</h3>Text"
  lead_in   | "<p><b>#</b> text"
  section   | "<h2>#</h2><h3>Roof</h3>Text<h3>Bells</h3>Text"
  item      | "<ul><li>#<li>Text</ul>"
  step      | "<ol start=3><li>#<li value=\"9' onclick='go()\">Text</ol>"
  start     | "<ol start=\"#\"><li>Text<li value=9223372036854775807>Text<li>Text</ol>"
  cell      | "<table><tr><td>#<td>Text</table>"
  sunday    | "<h2>Sunday 6 October - #</h2><p>8am Mass<h3>Diary</h3><p>5 May - Fair"
  window    | "<title>#</title>"
  comment   | "<!-- # -->"
  struck    | "<p><s>#</s>"
  picture   | "<img alt=\"#\">"
}

const allowed_tags: [Str] = ["p", "br", "h2", "h3", "ul", "ol", "li", "em", "strong", "a"]
const allowed_starts: [Str] = ["/", "http:", "https:", "mailto:", "tel:"]

test "an entry's markup has only plain tags, and only links that can't run" (
  attacks: List<(Spot, Attack)>,
  is_news: Bool,
) {
  source = attacks.map(((spot, attack)) => spot.markup.replace("#", attack.source())).join("")
  for entry in results([(if is_news { "news.html" } else { "a.html" }, source)]).entries {
    expect entry.id.bytes.all(byte => byte is 'a'..='z' | '0'..='9' | '-')
    var tokens = html.tokenizer(entry.html)
    while tokens.next() is some(token) {
      expect token is not :comment(_)
      :start(tag) = token else continue
      expect allowed_tags.has(tag.name)
      for (name, value) in tag.attributes {
        if tag.name == "ol" {
          expect name == "start" and value.to_int() is not none
          continue
        }

        expect tag.name == "a" and name == "href"
        expect allowed_starts.any(start => value.lower_ascii().starts_with(start))
      }
    }
  }
}

test "a link that could run is reported, and its words are kept" {
  href = "{each(schemes)}{each(colons)}go()"
  found = results([("news.html", "<h3>Roof</h3>See <a href='{href}'>this</a>")])
  expect found.entries[0].html == "<p>See this</p>" and found.place_count("unusable_link") == 1
}

test "an ordinary link is kept" {
  href =
    each("/a.pdf", "http://example.org/", "https://example.org/", "mailto:a@example.org", "tel:1")
  expect results([("news.html", "<h3>Roof</h3><a href='{href}'>See</a>")]).entries[0].html
    == "<p><a href='{href}'>See</a></p>"
}

const lead_ins: [Str] = ["", " ", "\t", "&#13;", "&nbsp;", "\"", "a,", "a;", "a\",", "&#xfeff;"]

test "no cell of either file is a formula, whatever it begins with" {
  formula = "{each(lead_ins)}{each("=", "+", "-", "@", "&#61;")}cmd(1)"
  source = Spot.all.map(spot => spot.markup.replace("#", formula)).join("<hr>")
  found = results([("news.html", source), ("{formula.trim()}.html", source)])
  for file in [records.to_csv(found.entries), review.to_csv(found.rows)] {
    expect file.contains("cmd(1)")

    // A spreadsheet may be set to split at semicolons, and then makes little of the quotes.
    cells = csv.rows(file, ',').flat_map(row => row)
    for cell in cells + file.split_in(other_separators).map(part => Text(part)) {
      expect cell.trim_chars(padding).get(0) is not some('=' | '+' | '-' | '@')
    }
  }
}

const other_separators = ascii_set(";\t\r\n")
const padding = ascii_set(" \"")

test "what readers couldn't see, or what could run, is left out of a page and listed" {
  source = """
    <h1>Our hall</h1>
    <script>go()</script>
    <!-- Ask Tom -->
    <p>It seats <s>60</s> 80. <img src="hall.jpg"></p>
    <p hidden>Draft</p>
    <p>See <a href="fees.pdf">the fees</a> or <a href="javascript:go()">book</a>.</p>
    """
  found = results([("hall.html", source)])
  expect found.entries.map(entry => entry.html)
    == ["<p>It seats 80.</p><p>See <a href='/fees.pdf'>the fees</a> or book.</p>"]
  expect found.totals() == (0, 0, 1, 7)
}
