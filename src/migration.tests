import csv
import ./results { Pages, pages_of, results }
import ./review

test "weekly sheets become entries, with their menus set aside" {
  menu = "<a href=/>Home</a> <a href=n>News</a> <a href=c>Contact</a>"
  pages = ["15", "22", "29"].map(day => {
    source = "{menu}<h1>Notices</h1><p>Supper on Saturday 5 October at 7pm<p>Flowers by no. {day}<img src=a>"
    ("2019-09-{day}.html", source)
  })

  found = results(pages + [("about.html", "{menu}<h1>About</h1>Hello")]).migrated
  expect found.entries.map(entry => (entry.first().kind, entry.copies.size))
    == [(:event, 3), (:notice, 1), (:notice, 1), (:notice, 1), (:standing, 1)]
  expect found.furniture.size == 4
  expect found.omitted.map(each => each.reason)
    == [:picture, :label, :picture, :label, :picture, :label]
}

// The tests below go from markup to the files that are written, and so cover what the proofs don't.

const scraps: List<Text> = [
  "<p>",
  "<br>",
  "<hr>",
  "<h1>",
  "<h3>",
  "</h3>",
  "<b>",
  "</b>",
  "<li>",
  "<tr><td>",
  "<td>",
  "<s>",
  "</s>",
  "<a href=x>",
  "</a>",
  "<nav>",
  "Notices",
  "Diary",
  "This week",
  "Posted",
  "Last updated",
  "Sunday",
  "10",
  "31st",
  "March",
  "May",
  "2019",
  "9999",
  "5/3/19",
  "7pm",
  "7.30",
  "-",
  "–",
  ",",
  ".",
  ":",
  "at",
  "by",
  "every",
  "tomorrow",
  "©",
  "é",
  "<p>12 March 2019<p>",
  "Sat 16 March",
]

type Scrap = Int where 0 <= it < scraps.size
type Marker = Int where 0 <= it < 4
type Fragment = scrap(Scrap) | glued(Scrap) | marker(Marker)
type PageName = news | diary | about | dated

test "no word is missing from both the import and the review list" (
  site: List<(PageName, List<Fragment>)>,
) {
  var pages: Pages = [], markers = Set<Text>()
  for at, (name, fragments) in site {
    var source = ""
    for fragment in fragments {
      match fragment {
        :scrap(index) => source.add(" {scraps[index]} ")
        :glued(index) => source.add(scraps[index])
        :marker(number) => {
          marker = "zq{at % 2}x{number}z"  // Some are on several pages.
          markers.add(marker)
          source.add(" {marker} ")
        }
      }
    }

    pages.push(
      (if name is :dated { "{at}/2019-03-10.htm" } else { "{at}/{name.name}.htm" }, source)
    )
  }

  found = results(pages)
  kept = found.entries.map(record => "{record.title} {record.html}").join(" ")
  set_aside = csv.rows(review.to_csv(found.rows), ',')
    .filter(row => row[0] == "omitted")
    .map(row => row[2])
    .join(" ")
  for marker in markers { expect kept.contains(marker) or set_aside.contains(marker) }
}

// What was added to a page after it was copied. `own` is a word that's nowhere else on the site.
type Edit = shared(Fragment) | own
data Copied { name: PageName, top: List<Edit>, bottom: List<Edit> }

fn Fragment.source(self) -> Text {
  match self {
    :scrap(index) => "\n{scraps[index]} "
    :glued(index) => scraps[index]
    :marker(number) => "\nzq{number}z "
  }
}

test "each word is accounted for on each page that has it, as often as it's there" (
  template: List<Fragment>,
  site: List<Copied>,
) {
  var sources = Map<Text, Text>(), own_words = 0
  for at, page in site.first_items(6) {
    var source = ""
    for change in page.top + template.map(fragment => Edit.shared(fragment)) + page.bottom {
      own_words += 1
      source.add(if change is :shared(fragment) { fragment.source() } else { "\nzqn{own_words}z " })
    }

    sources[if page.name is :dated { "2019-03-1{at}.htm" } else { "{page.name.name}{at}.htm" }] =
      source
  }

  found = results(pages_of(sources))
  set_aside =
    found.rows.filter(row => row.finding.action == "omitted" and row.finding.topic != "no_entries")
  for path, source in sources {
    for word in Set.of(source.words().filter(each => each.starts_with("zq"))) {
      in_entries = found.entries.sum(record => {
        // A title that had to be made from the text doesn't count as well.
        first = "{record.sources[0].page}:{record.sources[0].first_line}"
        is_made = found.rows.any(
          row => row.finding.entry == record.id
            and row.finding.topic == "title"
            and row.finding.text == record.title
            and row.places.has(first)
        )
        text = if is_made { record.html } else { "{record.title} {record.html}" }
        text.count(word) * record.sources.count(each => each.page == path)
      })

      in_rows = set_aside.sum(
        row => row.finding.text.count(word)
          * row.places.count(place => place.starts_with("{path}:"))
      )
      expect in_entries + in_rows >= source.count(word)
    }
  }
}

type Few = Int where 0 <= it < 3
type Spelling = full | no_year | no_weekday | wrong_weekday
data Planned { subject: Few, day: Few, hour: Few, spelling: Spelling }

// These days lie on both sides of the new year that the sheets lead up to.
const planned_days: List<(Text, Text, Text, Text)> = [
  ("Tuesday", "24 December", "2019", "2019-12-24"),
  ("Tuesday", "31 December", "2019", "2019-12-31"),
  ("Monday", "6 January", "2020", "2020-01-06"),
]

fn Planned.source(self) -> Text {
  (weekday, day, year, _) = planned_days[@day]
  date = match @spelling {
    :full => "{weekday} {day} {year}"
    :no_year => "{weekday} {day}"
    :no_weekday => "{day}"
    :wrong_weekday => "Sunday {day}"  // As it was in the year before, for 6 January.
  }

  "<p><b>Talk {@subject}</b><br>In the hall on {date} at {@hour + 6}pm.\n"
}

test "weekly sheets match a plain model" (sheets: [List<Planned>; 3]) {
  var pages: Pages = [], weeks_of = Map<Planned, List<Text>>()
  for week, sheet in sheets {
    path = "2019-12-{(1 + 7 * week).zero_pad(2)}.htm"
    for planned in sheet { weeks_of.get_or_insert(planned, []).push(path) }
    body = sheet.map(planned => planned.source()).join("")
    pages.push((path, "<h1>St Mary</h1><p>Sheet number {week}<hr>{body}<hr>© PCC"))
  }

  found = results(pages)
  events = found.entries.filter(record => record.kind is :event)
  expect events.size == weeks_of.size
  for at, (planned, weeks) in weeks_of.map((planned, weeks) => (copy planned, copy weeks)) {
    event = events[at]
    has_year = planned.spelling is :full | :no_year
    expect event.title == "Talk {planned.subject}" and event.time == "{planned.hour + 18}:00"
    expect (event.date?.text() else "") == if has_year { planned_days[planned.day].3 } else { "" }
    expect event.sources.map(source => source.page) == weeks
    topics = found.rows.filter(row => row.finding.entry == event.id).map(row => row.finding.topic)
    expect topics.has("year_filled") == (planned.spelling is :no_year)
    expect topics.has("year_missing") == not has_year
  }
}
