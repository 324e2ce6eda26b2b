// An event's days and times, among the other numbers and words that a page puts beside them.
import time
import ./results { Results, results }

fn sheet_with(text: Str) -> Results { results([("2019-09-01.html", "<h3>Talk</h3><p>{text}")]) }

test "the number of a session isn't its day" {
  found = sheet_with("Session 1 - Wednesday 16 October 2019 at 7pm")
  expect found.of("") == ["event 2019-10-16 19:00"] and found.entries[0].end_date is none
}

type Number = Int where 1 <= it <= 31

// Each # is a number that's no day. Some words leave no doubt of that.
table Counting | text: Str       | is_plain: Bool {
  session      | "Session #"     | true
  price        | "Tickets £#"    | true
  pence        | "Just £2.#"     | true
  ages         | "Ages 3-#"      | true
  week         | "Week #"        | false
  group        | "House group #" | false
  classes      | "Years 1 and #" | false
}

test "a number before a date is never taken for a day, unless that's listed as a guess" (
  number: Number,
  day: Number,
) {
  date = time.Date.of(2019, 10, day) else panic("October has 31 days")
  weekday = ["Mon", "Tue", "Wed", "Thu", "Fri", "Sat", "Sun"][date.weekday() - 1]
  for counting in Counting.all {
    for joint in [" - ", ", ", " – "] {
      for stated in ["", weekday] {
        counted = counting.text.replace("#", "{number}")
        found = sheet_with("{counted}{joint}{stated} {day} October 2019 at 7pm")
        is_guess = found.rows.any(row => row.finding.topic == "number_as_day")
        expect found.entries[0].dates_mentioned == [date] or is_guess
        if counting.is_plain or stated != "" { expect not is_guess }
      }
    }
  }
}

test "a range of days is no guess" {
  days = each("Retreat 4-6", "from 4 to 6", "Retreat, 4 - 6", "Retreat 4th - 6th", "Fri 4 - Sun 6")
  found = sheet_with("{days} October 2019 at 7pm")
  expect found.of("") == ["event 2019-10-04 19:00"] and found.place_count("number_as_day") == 0
  expect found.entries[0].end_date?.text() == "2019-10-06"
}

test "a postponed event is on its new day" {
  found = sheet_with("Postponed from 5 October 2019 to 12 October 2019 at 7pm")
  expect found.of("") == ["event 2019-10-12 19:00"] and found.entries[0].end_date is none
}

// The # is the old day, and the % is the new one.
const moves: [Str] = [
  "Postponed from # to %",
  "Moved from # to %",
  "Brought forward from # to %",
  "On # is put back until %",
  "On # is postponed until %",
  "Date changed: # to %",
]

test "an event that was moved is on its new day alone, as a guess" (from: Number, to: Number) {
  if from == to { return }
  for move in moves {
    text = move.replace("#", "{from} October 2019").replace("%", "{to} October 2019")
    found = sheet_with("{text} at 7pm")
    expect found.of("") == ["event 2019-10-{to.zero_pad(2)} 19:00"]
    expect found.entries[0].end_date is none and found.place_count("event_day") == 1
  }
}

test "no event ends before it begins" (first: Number, last: Number, is_above: Bool) {
  days = "{first} October 2019 - {last} October 2019"
  source = if is_above { "<h2>{days}</h2><p>Fair" } else { "<p>{days}: Fair" }
  found = results([("diary.html", source)])
  expect found.entries[0].end_date?.day == if first <= last { some(last) } else { none }
  if first > last { expect found.place_count("event_day") == 1 }
}

test "a short year after a month's name is kept" {
  // 5 October was a Saturday in 2019 too.
  expect sheet_with("Sat 5-Oct-13 at 7pm").of("") == ["event 2013-10-05 19:00"]
}

type Year = Int where 1990 <= it < 2070

// Each # is a year in full, and each % is its last two digits.
const stated_years: [Str] = [
  "5 October #", "5 October, #", "5 October , #", "5 Oct., #", "5 October (#)", "5-Oct-#",
  "5-Oct-%", "5 Oct '%", "5th October ’%", "Oct 5, '%",
]

test "an event is in the year that it states, however that's written" (year: Year) {
  for form in stated_years {
    date = form.replace("#", "{year}").replace("%", (year % 100).zero_pad(2))
    found = sheet_with("Sat {date} at 7pm")
    expect found.of("") == ["event {year}-10-05 19:00"]
    expect found.place_count("century") == form.count("%") and found.place_count("year_filled") == 0
  }
}

test "the start of a time or of another date is no short year" {
  after = each("-10.30am", "-11am", "-12-Oct", "-12 Oct", " '50 Years On'", " (2000 seats)")
  found = sheet_with("Concert, Sat 5-Oct{after}")
  expect found.entries[0].dates_mentioned.map(date => date.text()) == ["2019-10-05"]
}

test "Midnight Mass isn't in the morning" {
  expect sheet_with("24 December 2019, 11.30 Midnight Mass").of("") == ["event 2019-12-24 23:30"]
}

test "an event between two times starts at the first" {
  expect sheet_with("5 October 2019, between 2 and 4pm").of("") == ["event 2019-10-05 14:00"]
}

type Hour = Int where 1 <= it <= 10

table Minute | text: Str {
  sharp      | "00"
  quarter    | "15"
  half       | "30"
}

// Each # is the hour at which it starts, after noon, each % is the minute, and @ is the next hour.
table Timing | text: Str             | is_read: Bool {
  dotted     | "#.%pm"               | true
  comma      | "#,%pm"               | true
  dashed     | "#-%pm"               | true
  semicolon  | "#;% pm"              | true
  range      | "#.%-@pm"             | true
  between    | "between #.% and @pm" | true
  either     | "#.% or @pm"          | true
  both       | "#.% &amp; @pm"       | true
  arrival    | "#.% for @pm"         | false
  listed     | "#.%, @pm"            | false
  spaced     | "#. %pm"              | false
  end_only   | "until @pm"           | false
  in_words   | "quarter to @pm"      | false
}

test "an event starts when the page says, or else its time is listed as a guess" (
  hour: Hour,
  minute: Minute,
) {
  for timing in Timing.all {
    text = timing.text.replace("#", "{hour}").replace("%", minute.text).replace("@", "{hour + 1}")
    found = sheet_with("5 October 2019, {text}")
    is_right = found.entries[0].time == "{hour + 12}:{minute.text}"
    expect is_right or (not timing.is_read and found.place_count("event_time") == 1)
  }
}

test "a time that's named for noon or midnight is near it" {
  (digits, by_day, by_night) =
    each(("11.30", "11:30", "23:30"), ("10:45", "10:45", "22:45"), ("12.15", "12:15", "00:15"))
  (name, is_night) = each(("Midnight Mass", true), ("noon prayers", false), ("Midday Mass", false))
  found = sheet_with("24 December 2019{each(",", " at")} {digits} {name}")
  expect found.entries[0].time == if is_night { by_night } else { by_day }
  expect found.place_count("half_of_day") == 1
}

test "midnight may be at either end of its day" {
  expect sheet_with("24 December 2019 at 12 midnight").place_count("event_time") == 1
}

test "a day before noon is no hour" {
  expect sheet_with("Sat October 5 noon").of("") == ["event 2019-10-05 12:00"]
}

test "a sermon's readings don't make it an event" {
  source = "<h1>Trinity 13</h1><p>Sunday 15 September 2019<p>1 Tim 1:12-17; Lk. 15:11<p>Friends,"
  expect results([("sermons/2019-09-15.html", source)]).of("") == ["notice"]
}

const books: [Str] = [
  "Genesis", "Exod", "Exod.", "1 Sam", "2 Chron.", "Prov", "Song of Songs", "Jer.", "Ezek",
  "Haggai", "Ecclesiasticus", "Matt.", "Luke", "Lk.", "1 Cor.", "Gal", "Eph.", "Phil.", "Col",
  "1 Thess", "2 Tim.", "Heb", "1 Pet", "Rev", "Rev.",
]

type Chapter = Int where 1 <= it <= 22

test "a reading gives an event no time, and hides none" (chapter: Chapter, verse: Number) {
  (start, next) = ("{chapter}:{verse}", "{chapter + 1}:{verse}")
  for book in books {
    for verses in [start, "{start}-{next}", "{start}-40, 42; {next}"] {
      found = sheet_with("5 October 2019, on {book} {verses}, 10:30 in church")
      expect found.entries[0].time == "10:30" and found.place_count("event_time") == 0
    }
  }
}

test "a name before a time is no book" {
  found = sheet_with("5 October 2019, with {each("Sam", "Tim", "Phil", "John.")} 10:30")
  expect found.entries[0].time == "10:30"
}
