// Each guess, from the markup to the review list.
import csv
import ./dates { Order }
import ./results { Pages, Results, results }
import ./review

// The rows of review.csv that name this entry, as "action topic".
// The action and the topic of each row that review.csv has about the entry with this id.
fn Results.listed_for(self, id: Str) -> List<Text> {
  csv.rows(review.to_csv(@rows), ',').filter(row => row[5] == id).map(row => "{row[0]} {row[1]}")
}

// Each # is the day, from 1 to 12, and each % is its weekday in October 2019.
table Spelling  | text: Str           | topics: [Str] {
  full          | "% # October 2019"  | []
  iso           | "2019-10-#"         | []
  no_year       | "% # October"       | ["guessed year_filled"]
  no_weekday    | "# October"         | ["check year_missing"]
  wrong_weekday | "% # November 2019" | ["check wrong_weekday"]
  disagreeing   | "% # November"      | ["check year_missing"]
  no_such_day   | "31 November 2019"  | ["check no_such_day"]
  in_figures    | "#/11/2019"         | ["guessed date_order"]
  short_year    | "#/11/19"           | ["guessed date_order", "guessed century"]
}

const about_dates: [Str] = ["year_", "weekday", "no_such_day", "date_order", "century"]

// The # is the date, which bears on the entry that has the word "Talk".
table Spot     | markup: Str {
  text         | "<h1>News</h1><p>Talk on # at @"
  title        | "<h1>News</h1><h3>Talk, #</h3>At @"
  later_text   | "<h1>News</h1><h3>Talk</h3>At @<p>Come<p>It's on #"
  deadline     | "<h1>News</h1><p>Talk at @, names by #"
  whole_page   | "<h1>Talk</h1><p>It's on # at @"
  diary_day    | "<h1>Diary</h1><h3>#</h3><p>Talk at @"
  diary_line   | "<h1>Diary</h1><p># - Fair<p>Talk at @"
  diary_row    | "<h1>Diary</h1><table><tr><td>#<td>Fair<tr><td><td>Talk at @</table>"
  nearer_line  | "<h1>Diary</h1><h3>30 September 2019</h3><p>Mass<p># - Fair<p>Talk at @"
  news_diary   | "<h1>News</h1><p>Hello<h2>Diary</h2><h3>#</h3><p>Talk at @"
  services     | "<h1>Services</h1><h3>30 September 2019</h3>Mass<h3>#</h3><p>Talk at @"
  news_heading | "<h1>News</h1><h2>#</h2><h3>Talk</h3>At @"
  week_diary   | "<h1>News</h1><h2>A</h2>a<h2>B</h2>b<h2>News for #</h2><h3>Diary</h3>Talk at @"
  stamp        | "<h1>News</h1><h3>Talk</h3>At @<p>Posted #"
}

table Clock | text: Str | is_guessed: Bool {
  clear     | "7pm"     | false
  by_24     | "19:30"   | false
  evening   | "7.30"    | true
  morning   | "9:15"    | true
}

type Day = Int where 1 <= it <= 10
const weekdays: [Str] = ["Mon", "Tue", "Wed", "Thu", "Fri", "Sat", "Sun"]

test "each guess about an entry's date or time is listed with it, and nothing else is" (
  day: Day,
  clock: Clock,
) {
  for spelling in Spelling.all {
    date = spelling.text.replace("#", day.zero_pad(2)).replace("%", weekdays[day % 7])
    for spot in Spot.all {
      source = spot.markup.replace("#", date).replace("@", clock.text)
      found = results([("2019/09/a.html", source)])
      [talk] = found.entries.filter(entry => entry.title.contains("Talk")) else panic("{source}")
      topics = found.listed_for(talk.id)
      listed = topics.filter(topic => about_dates.any(word => topic.contains(word)))
      expect "{source}: {listed.join(", ")}" == "{source}: {spelling.topics.join(", ")}"
      expect topics.has("guessed half_of_day") == clock.is_guessed
    }
  }
}

test "a date in the heading over an entry is read, and reported, as any other is" {
  page: Pages = [("news.html", "<h1>News</h1><h2>Mission week, 9/10/2019</h2><h3>Talk</h3>Come")]
  expect results(page, :month_first).dates() == [", , 2019-09-10"]
  expect results(page).dates() == [", , 2019-10-09"]
    and results(page).place_count("date_order") == 1
}

table Judgment | markup: Str {
  event_day    | "<h3>Talk</h3>Set up on 4 October 2019. It's on 5 October 2019 at 7pm"
  event_time   | "<h3>Talk</h3>On 5 October 2019, doors 7pm, speaker 8pm"
  kind         | "<h3>Talk</h3>It's on 5 October 2019"
  title        | "<p>Talk to Ann"
  posting_date | "<h3>12 March 2019 - Talk to Ann</h3>She has news"
  old_link     | "<h3>Talk</h3>See <a href=talk.pdf>this</a>"
  merged       | "<h3>Talk</h3>To Ann<h3>Talk</h3>To Ann"
  look_alike   | "<h3>Talk</h3>To Ann<h3>Talk</h3>To Bob"
}

test "each judgment is listed with its entry, whatever is around it" (
  before: List<Judgment>,
  judgment: Judgment,
  after: List<Judgment>,
) {
  others = [before, after].map(all => all.map(other => other.markup.replace("Talk", "Fair")))
  source = "<h1>News</h1>{(others[0] + [Text(judgment.markup)] + others[1]).join("<hr>")}"
  found = results([("news.html", source)])
  talk = found.entries.first_where(entry => entry.title.contains("Talk")) else panic("{source}")
  expect found.listed_for(talk.id).any(topic => topic.ends_with(" {judgment.name}"))
}

// Each # is a date in figures.
const lines_with_dates: [Str] = [
  "<h1>News</h1>",
  "<h2>Diary</h2>",
  "<h2>#</h2>",
  "<h2>Notices for #</h2>",
  "<h2>Mission week, #</h2>",
  "<h3># - Feast</h3>",
  "<h3>Talk</h3>",
  "<p>Talk at 7pm",
  "<p>Walk on Sat 5 October at 2pm",
  "<p># - Fair",
  "<p>Quiz on # at 7pm",
  "<p>Posted #",
  "<p>Last updated #",
  "<hr>",
]

type LineWithDate = Int where 0 <= it < lines_with_dates.size

fn Results.dates(self) -> List<Text> {
  @entries.map(entry => {
    days = entry.dates_mentioned.map(date => date.text()).join(" ")
    "{entry.published else ""}, {entry.date?.text() else ""}, {days}"
  })
}

test "--dates settles each date that could go either way, and without it that's a guess" (
  picks: List<LineWithDate>,
  is_news: Bool,
) {
  path = if is_news { "news.html" } else { "a.html" }
  source = picks.map(pick => lines_with_dates[pick]).join("")
  read_as = [(Order.day_first, "9/10/2019"), (:month_first, "10/9/2019")].map(
    ((order, date)) => results([(path, source.replace("#", date))], order).dates()
  )
  expect read_as[0] == read_as[1]

  page: Pages = [(path, source.replace("#", "9/10/2019"))]
  found = results(page)
  expect found.dates() == read_as[0]
  if found.dates() != results(page, :month_first).dates() {
    expect found.place_count("date_order") > 0
  }
}
