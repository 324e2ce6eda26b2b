// Helpers for the tests that go from the markup to the results.
import time { Date }
import ./answering { Outcome }
import ./answers
import ./dates { Order }
import ./migration { Migration }
import ./reader
import ./records { Record }
import ./review { Row }

// The path and the markup of each page.
pub type Pages = List<(Text, Text)>

pub fn pages_of(sources: Map<Text, Text>) -> Pages {
  sources.map((path, source) => (copy path, copy source))
}

pub data Results { migrated: Migration, entries: List<Record>, rows: List<Row> }

pub fn results(pages: Pages, order: Order? = none) -> Results {
  migrated = migration.migrate(pages.map(((path, source)) => reader.read(path, source)), order)
  entries = records.of_entries(migrated.entries)
  Results { rows: review.rows(migrated, entries, []), entries, migrated }
}

// Applies a file of answers.
pub fn Results.answered(self, file: Str) -> Outcome {
  answering.apply(answers.read(file), @migrated.entries, @entries, @rows)
}

// Shows the kind, the day and the time of each entry that has this text, and any repeats.
pub fn Results.of(self, text: Str) -> List<Text> {
  @entries.filter(entry => "{entry.title} {entry.html}".contains(text)).map(entry => {
    repeats = if entry.sources.size > 1 { some("x{entry.sources.size}") } else { none }
    [some(Text(entry.kind.name)), entry.date?.text(), entry.time, repeats]
      .filter_map(part => part)
      .join(" ")
  })
}

// Shows each entry's kind and dates, and each row's topic, but none of their words.
pub fn Results.without_words(self) -> List<Text> {
  @entries.map(entry => {
    when = [entry.published, entry.date?.text(), entry.time].filter_map(part => part)
    "{entry.kind.name} {when} {entry.dates_mentioned}"
  }) + @rows.map(row => row.finding.topic)
}

// How many places the rows on this topic name.
pub fn Results.place_count(self, topic: Str) -> Int {
  @rows.filter(row => row.finding.topic == topic).sum(row => row.places.size)
}

// The topic of each row about the entry with this id.
pub fn Results.topics_of(self, id: Str) -> List<Text> {
  @rows.filter(row => row.finding.entry == id).map(row => row.finding.topic)
}

// The text of each row on this topic.
pub fn Results.texts_of(self, topic: Str) -> List<Text> {
  @rows.filter(row => row.finding.topic == topic).map(row => row.finding.text)
}

// Two weeks' sheets. Each # is the day of the sheet.
pub fn sheets(source: Str, path: Str = "2019-09-#.html") -> Results {
  results([
    (path.replace("#", "22"), source.replace("#", "22")),
    (path.replace("#", "29"), source.replace("#", "29")),
  ])
}

pub const history = "<h1>Our history</h1>\n<p>The tower is Norman.</p>"

// A site that also has an undated page, so that a repeat isn't taken for a banner or a footer.
pub fn parish(pages: Pages) -> Results { results([(Text("history.html"), Text(history))] + pages) }

// The same with several undated pages, so that a repeat isn't on most of the site's pages either.
// Those have no rows, and their entries are left out.
pub fn among_fillers(pages: Pages, fillers: Int = 2) -> Results {
  found = results(
    pages + List.filled_by(fillers, at => ("filler{at}.html", "<h1>Filler {at}</h1>Page {at}"))
  )
  Results { ..found, entries: found.entries.filter(entry => not entry.id.starts_with("filler")) }
}

// The head of the sheet for this Sunday of September 2019.
pub fn notices_for(day: Int) -> Text { "<h1>Notices for Sunday {day} September 2019</h1>" }

// The notices, the events, the standing information and the rows.
pub fn Results.totals(self) -> (Int, Int, Int, Int) {
  (
    @entries.count(entry => entry.kind is :notice),
    @entries.count(entry => entry.kind is :event),
    @entries.count(entry => entry.kind is :standing),
    @rows.size,
  )
}

// The day that many weeks and days after Sunday 1 September 2019.
pub fn day_in(week: Int, weekday: Int = 0) -> Date {
  Date { year: 2019, month: 9, day: 1 }.plus_days(7 * week + weekday) else panic("it's in range")
}

pub fn date_of(text: Str) -> Date { Date.parse(text) else panic("a test's date is valid") }
