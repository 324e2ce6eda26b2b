// A missing year, from the markup to the files that are written, on any day of forty years.
import csv
import json
import time { Date }
import ./records
import ./results { results }

const months: [Str] = [
  "January", "February", "March", "April", "May", "June", "July", "August", "September", "October",
  "November", "December",
]

const weekdays: [Str] = ["Mon", "Tue", "Wed", "Thu", "Fri", "Sat", "Sun"]

fn day_and_month(date: Date) -> Text { "{date.day} {months[date.month - 1]}" }
fn in_full(date: Date) -> Text { "{day_and_month(date)} {date.year}" }
fn after(date: Date, days: Int) -> Date { date.plus_days(days) else panic("it's in range") }

// Each # is the date that counts, and each % is another that mustn't. The @ is the announcement.
table Dating  | path: Str     | markup: Str {
  file_name   | "news #.html" | "<title>News %</title><h1>News</h1>@<p>Last updated %"
  heading     | "a.html"      | "<title>News %</title><h1>Notices for #</h1>@"
  title       | "a.html"      | "<title>Notices #</title><h1>Notices</h1>@<p>Last updated %"
  stamp       | "news.html"   | "<h1>News</h1><h2>Roof</h2>Mended on %@<p>Last updated #"
  dateline    | "news.html"   | "<h1>News</h1><h2>%</h2>a<h2>#</h2>@<h2>%</h2>b"
  week_diary  | "news.html"   | "<h1>News</h1><h2>News for %</h2>a<h2>News for #</h2><h3>Diary</h3>@"
  after_diary | "news.html"   | "<h1>News</h1><h2>#</h2>a<h3>Diary</h3><h4>%</h4>b<h3>News</h3>@"
  posted      | "news.html"   | "<h1>News</h1>@<p>Posted #<p>Last updated %"
  undated     | "news.html"   | "<h1>News</h1><h2>Roof</h2>Mended on %@<hr>&copy; %"
}

type Offset = Int where -400 <= it <= 400
type Year = Int where 1997 <= it < 2037
type DayOfYear = Int where 0 <= it < 366

// The same day often falls on the same weekday six years on, or five.
table Distance | years: Int {
  six_before   | -6
  one_before   | -1
  one_after    | 1
  five_after   | 5
}

// The rule of NOTES.md, tried on each year in turn.
fn agreeing(page: Date, month: Int, day: Int, weekday: Int) -> Date? {
  for year in page.year - 3..=page.year + 3 {
    date = Date.of(year, month, day) else continue
    months_later = 12 * (year - page.year) + month - page.month
    is_near = months_later.abs() <= 6 or (year == page.year and months_later > 0)
    if is_near and date.weekday() == weekday { return date }
  }

  none
}

test "the import has a missing year just when the page's date and the weekday agree" (
  year: Year,
  day_of_year: DayOfYear,
  offset: Offset,
  dating: Dating,
  distance: Distance,
) {
  page = after(Date { year, month: 1, day: 1 }, day_of_year)
  other = after(page, 365 * distance.years)
  day = after(page, offset)
  fill = [dating.path, dating.markup].map(
    text => text.replace("#", in_full(page)).replace("%", in_full(other))
  )

  // The last has no weekday.
  for at in 0..=7 {
    talk = "<h4>Talk</h4><p>On {weekdays.get(at) else ""} {day_and_month(day)} at 7pm"
    found = results([(fill[0], fill[1].replace("@", talk))])
    expected = if dating is :undated { none } else { agreeing(page, day.month, day.day, at + 1) }

    talks = found.entries.filter(entry => entry.title == "Talk")
    written = json.parse(records.to_json(talks)).at("entries").item(0)
    expect written.at("date").json() == (expected.map(date => "\"{date}\"") else "null")
    expect csv.rows(records.to_csv(talks), ',')[1][5] == (expected?.text() else "")
    expect talks[0].dates_mentioned.all(date => date == expected or date == page)

    topics = found.rows.filter(row => row.finding.entry == "talk").map(row => row.finding.topic)
    expect topics.has("year_filled") == (expected is not none)
    expect topics.has("year_missing") == (expected is none)
  }
}

test "a weekday counts in brackets after its date, or before a part of the day" {
  concert = "<p>Concert on Saturday evening, 12 October at 7pm.</p>"
  first = """
    <h1>Notices for Sunday 15 September 2019</h1><p>Fair on 5 October (Saturday) at 2pm.</p>
    {concert}<p>Quiz on 18 October 2019 (Saturday) at 7pm.</p>
    """
  second = "<h1>Notices for Sunday 22 September 2019</h1><p>Flowers by Cy.{concert}<p>Coffee by Di."
  found = results([("notices/2019-09-15.html", first), ("notices/2019-09-22.html", second)])
  expect found.of(" at ")
    == ["event 2019-10-05 14:00", "event 2019-10-12 19:00 x2", "event 2019-10-18 19:00"]
  expect found.texts_of("wrong_weekday") == ["18 October 2019 (Saturday)"] and found.rows.size == 13
}

// The # is the date, the % is the weekday that counts, and the $ is another.
table Placing | text: Str {
  bracketed   | "# (%)"
  dotted      | "#(%.)"
  squared     | "# [%]"
  morning     | "% morning #"
  afternoon   | "% afternoon, #"
  evening     | "%, Evening #"
  night       | "% night, #"
  both_sides  | "% # ($)"
  both_apart  | "% evening, # ($)"
}

// The # is a day of October.
table Spelling | text: Str {
  no_year      | "# October"
  month_first  | "October #th"
  full         | "# October 2019"
  in_figures   | "#/10/2019"
  short        | "#/10"
}

type Weekday = Int where 0 <= it < 7
type Day = Int where 13 <= it <= 20

// What two weeks' sheets make of a talk on this date: its entries, and the topics of their rows.
fn talk_on(date: Str) -> Text {
  source = "<h3>Talk</h3>On {date} at 7pm"
  found = results([("2019-09-22.html", source), ("2019-09-29.html", source)])
  "{found.of("Talk")} {found.rows.map(row => "{row.finding.topic} {row.finding.outcome}")}"
}

test "a weekday does the same wherever it may stand, and of two the first counts" (
  placing: Placing,
  spelling: Spelling,
  day: Day,
  other: Weekday,
) {
  date = spelling.text.replace("#", "{day}")
  for weekday in weekdays {
    placed = placing.text.replace("#", date).replace("%", weekday).replace("$", weekdays[other])
    expect talk_on(placed) == talk_on("{weekday} {date}")
  }
}

test "a weekday that's further from a date fills in no year" {
  date = each(
    "5 October (Saturday club)",
    "5 October, (Saturday)",
    "5 October (or Saturday)",
    "Saturday lunch, 5 October",
    "Saturday evening. 5 October",
    "Saturday evening and 5 October",
  )
  expect not talk_on(date).contains("2019-10-05")
}

test "a year after the brackets is stated, and a time after a part of the day is no day" {
  expect talk_on("5 October (Saturday) 2013") == talk_on("Saturday 5 October 2013")
  expect not talk_on("October 5 2019, or October 6, Monday evening 7pm").contains("year_filled")
}

test "a December sheet dates only the January day whose weekday agrees" {
  source = """
    <h1>Notices</h1>
    <h3>Carols</h3><p>Sunday 5 January at 4pm</p>
    <h3>Party</h3><p>Saturday 5 January at 3pm</p>
    <h3>Walk</h3><p>30 February 2020 at 2pm</p>
    """
  found = results([("notices/2019-12-22.html", source)])
  expect found.of("") == ["event 2020-01-05 16:00", "event 15:00", "event 14:00"]
  expect found.totals() == (0, 3, 0, 5)
}
