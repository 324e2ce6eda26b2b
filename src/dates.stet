// Finds dates in a line, as they're written. The years module decides what they mean.
import time
import ./times
import ./tokens { Token, is_attached, is_range_word, month_at, number_at, text_at, weekday_at }
import ./years { Weekday, WrittenDate }

// How to read a date such as 5/3/2019.
pub type Order = day_first | month_first

// `first..after` are the tokens that it covers.
pub data DateMention {
  written: WrittenDate,
  first: Int,
  after: Int,
  is_order_guessed: Bool = false,
  is_century_guessed: Bool = false,
  is_day_guessed: Bool = false,  // It may only count something, as in "Week 2 - 20 March".
}

// With no `order`, the day is taken to come first, and a date that could go either way is marked.
pub fn find(line: [Token], order: Order?) -> List<DateMention> {
  var found = List<DateMention>(), at = 0
  while at < line.size {
    dates = dates_at(line, at, order)
    if dates.last() is some(last) {
      at = last.after
      found.extend(dates)
    } else if times.time_at(line, at) is some(time) {
      at = time.after  // "10.30 March 5" has no 30 March in it.
    } else {
      at += 1
    }
  }

  share_years(line, edit found)
  found
}

fn dates_at(line: [Token], first: Int, order: Order?) -> List<DateMention> {
  dates = if numeric_date(line, first, order) is some(date) {
    [date]
  } else {
    days_then_month(line, first) else month_then_days(line, first) else return []
  }

  with_later_weekday(line, dates)
}

// Takes in the weekday of "5 October (Saturday)", and any year after it. One that stands before the
// date counts first.
fn with_later_weekday(line: [Token], take dates: List<DateMention>) -> List<DateMention> {
  last = dates.size - 1
  (weekday, after) = bracketed_weekday(line, dates[last].after) else return dates
  dates[last].written.weekday = dates[last].written.weekday else weekday
  dates[last].after = after
  if dates[last].written.year is none and skip_year(line, after) is (some(year), end) {
    for edit date in dates {
      date.written.year = year.number
      date.is_century_guessed = year.is_short
    }

    dates[last].after = end
  }

  dates
}

// Returns the weekday that's alone in brackets at `at`, and where they end.
fn bracketed_weekday(line: [Token], at: Int) -> (Weekday, Int)? {
  weekday = try weekday_at(line, at + 1)
  close = if text_at(line, at + 2) == "." { at + 3 } else { at + 2 }
  is_alone = text_at(line, at) is "(" | "[" and text_at(line, close) is ")" | "]"
  if is_alone { (weekday, close + 1) } else { none }
}

// Returns the weekday at `at`, if there is one, and where the rest of its date would begin.
fn skip_weekday(line: [Token], at: Int) -> (Weekday?, Int) {
  weekday = weekday_at(line, at) else return (none, at)
  next = skip_words(line, at + 1, [".", ","])
  if tokens.is_part_of_day(text_at(line, next)) {
    // "Saturday evening, 7pm" has no day.
    date = skip_words(line, next + 1, [",", "the"])
    if times.time_at(line, date) is none { return (weekday, date) }
  }

  (weekday, skip_words(line, next, ["|", "the"]))
}

// Skips those of `words` that stand at `at`, in that order.
fn skip_words(line: [Token], at: Int, words: [Str]) -> Int {
  var next = at
  for word in words {
    if text_at(line, next) == word { next += 1 }
  }

  next
}

// A day of a month that's named before or after it, as the "Friday 4th" of "Friday 4th-6th May".
data Day { weekday: Weekday?, number: time.Day, first: Int, after: Int }

fn day_at(line: [Token], first: Int) -> Day? {
  (weekday, at) = skip_weekday(line, first)
  number = try time.Day.of(try number_at(line, at, 1, 2))
  has_suffix = tokens.is_ordinal_suffix(text_at(line, at + 1)) and is_attached(line, at + 1)
  Day { weekday, number, first, after: at + if has_suffix { 2 } else { 1 } }
}

fn Day.in_month(self, month: time.Month, year: Year?) -> DateMention {
  written = WrittenDate { weekday: @weekday, day: @number, month, year: year?.number }
  DateMention { written, first: @first, after: @after, is_century_guessed: year?.is_short == true }
}

// Reads rising days of one month, such as "5th, 12th and 19th".
fn days_at(line: [Token], first: Int) -> List<Day>? {
  var days: List<Day> = [try day_at(line, first)]
  loop {
    last = days[days.size - 1]
    joint = text_at(line, last.after)
    if not (is_range_word(joint) or joint is "," | "and" | "&") { return days }
    next = day_at(line, last.after + 1) else return days
    if next.number <= last.number or times.time_at(line, next.first) is not none { return days }
    days.push(next)
  }
}

data Year { number: time.Year, is_short: Bool = false }

// Returns the year at `at`, if there is one, and where the date ends.
fn skip_year(line: [Token], at: Int) -> (Year?, Int) {
  var start = if text_at(line, at) is "-" | "." and is_attached(line, at) { at + 1 } else { at }
  if text_at(line, start) == "," { start += 1 }
  if year_at(line, start) is some(number) { return (Year { number }, start + 1) }
  if text_at(line, start) == "("
      and text_at(line, start + 2) == ")"
      and year_at(line, start + 1) is some(number) {
    return (Year { number }, start + 3)
  }

  digits_at = if text_at(line, start) == "'" { start + 1 } else { start }
  number = short_year_at(line, digits_at) else return (none, at)
  (Year { number, is_short: true }, digits_at + 1)
}

// Reads the year of "5-Oct-19" or "5 Oct '19", but not of "5-Oct-10.30am" or "5 Oct '50 Years On'".
fn short_year_at(line: [Token], at: Int) -> time.Year? {
  is_marked = match text_at(line, at - 1) {
    "-" => text_at(line, at - 3) == "-"
      and is_attached(line, at - 2)
      and not ends_figure(line, at - 4)
    "'" => line.get(at + 1)?.is_capitalized != true
    else => false
  }

  starts_more = times.time_at(line, at) is not none
    or month_at(line, at + 1) is not none
    or (is_attached(line, at + 1) and (line[at + 1].kind is :word or is_attached(line, at + 2)))
  if not (is_marked and is_attached(line, at)) or starts_more { return none }
  time.Year.of(in_century(try number_at(line, at, 2, 2)))
}

pub fn year_at(line: [Token], at: Int) -> time.Year? {
  year = try number_at(line, at, 4, 4)
  is_clock_time = text_at(line, at + 1) is "hrs" | "hours"
  if 1000 <= year < 2200 and not is_clock_time { year } else { none }
}

fn days_then_month(line: [Token], first: Int) -> List<DateMention>? {
  days = try days_at(line, first)

  // In "Year 3 - 5 March" and "Psalm 23, 24 March", the first number isn't a day.
  may_count = days.size > 1 and days[0].after == first + 1
  if may_count
      and (takes_number(text_at(line, first - 1))
        or ends_figure(line, first)
        or days.any(day => day.weekday is not none)) {
    return none
  }

  var at = days[days.size - 1].after
  if text_at(line, at) == "of" or (text_at(line, at) == "-" and is_attached(line, at)) { at += 1 }
  month = try month_at(line, at)
  (year, after) = skip_year(line, at + 1)
  var dates = days.map(day => day.in_month(month, year))
  dates[0].is_day_guessed = may_count and follows_noun(line, first)
  dates[dates.size - 1].after = after
  dates
}

fn takes_number(word: Str) -> Bool {
  word is "year" | "room" | "psalm" | "advent" | "epiphany" | "lent" | "easter" | "pentecost"
    | "trinity" | "session" | "part" | "chapter" | "hymn" | "number" | "age" | "aged" | "ages"
}

// Whether a number is the end of another, as in "#5", "10.15" and "5-11".
fn ends_figure(line: [Token], at: Int) -> Bool {
  mark = text_at(line, at - 1)
  is_joined = mark is "." | ":" | "-" and is_attached(line, at - 1) and line[at - 2].kind is :number
  is_attached(line, at) and (is_joined or mark == "#")
}

// Whether a number may go with the word before it. That of "Retreat 4-6 May" doesn't.
fn follows_noun(line: [Token], at: Int) -> Bool {
  before = line.get(at - 1) else return false
  is_tight_range =
    text_at(line, at + 1) == "-" and is_attached(line, at + 1) and is_attached(line, at + 2)
  before.kind is :word
    and before.text is not "on" | "from" | "between" | "of" | "for"
    and not is_tight_range
}

fn month_then_days(line: [Token], first: Int) -> List<DateMention>? {
  (weekday, at) = skip_weekday(line, first)
  month = try month_at(line, at)
  is_dotted = text_at(line, at + 1) == "." and text_at(line, at).size <= 4
  start = if is_dotted or text_at(line, at + 1) == "the" { at + 2 } else { at + 1 }
  days = try days_at(line, start)

  // "March 10am" has no day, and in "March 5 April" it's April's. But "March 5 - 7pm" has one.
  is_time = times.time_at(line, start) is some(time)
    and (time.after > start + 1 or is_attached(line, start + 1))
  if is_time or days[0].weekday is not none or month_at(line, days[0].after) is not none {
    return none
  }

  (year, after) = skip_year(line, days[days.size - 1].after)
  var dates = days.map(day => day.in_month(month, year))
  dates[0].first = first
  dates[0].written.weekday = weekday
  dates[dates.size - 1].after = after
  dates
}

// In "28 September - 2 October 2019", the year is stated for both. A longer range might have
// begun in the year before.
fn share_years(line: [Token], edit found: List<DateMention>) {
  for at in 1..found.size {
    (start, end) = (found[at - 1], found[at])
    if start.written.year is none
        and is_range(line, start, end)
        and 0 <= end.written.month - start.written.month <= 1 {
      found[at - 1].written.year = end.written.year
      found[at - 1].is_century_guessed = end.is_century_guessed
    }
  }
}

pub fn is_range(line: [Token], start: DateMention, end: DateMention) -> Bool {
  end.first == start.after + 1 and is_range_word(text_at(line, start.after))
}

// Reads 2019-03-05, 5/3/2019, 5.3.19 or, with a weekday, 5/3.
fn numeric_date(line: [Token], first: Int, order: Order?) -> DateMention? {
  (weekday, at) = skip_weekday(line, first)
  separator = text_at(line, at + 1)
  if separator is not "/" | "." | "-" { return none }
  if is_attached(line, at) and text_at(line, at - 1) == separator and separator != "-" {
    return none
  }

  var size = 1
  while size < 7
      and text_at(line, at + size) == separator
      and is_attached(line, at + size)
      and is_attached(line, at + size + 1)
      and line[at + size + 1].kind is :number {
    size += 2
  }

  middle = try number_at(line, at + 2, 1, 2)
  after = at + size
  if size == 5 and year_at(line, at) is some(year) {
    written = try checked(weekday, try number_at(line, at + 4, 1, 2), middle, year)
    return DateMention { written, first, after }
  }

  short_year = if size == 5 { number_at(line, at + 4, 2, 2) } else { none }
  has_weekday = weekday is not none or bracketed_weekday(line, after) is not none
  year = match size {
    3 if has_weekday and separator == "/" => none
    5 => some(try (year_at(line, at + 4) else short_year.map(digits => in_century(digits))))
    else => return none
  }

  start = try number_at(line, at, 1, 2)
  day_first = checked(weekday, start, middle, year)
  month_first = checked(weekday, middle, start, year)
  (usual, other) = if order == :month_first {
    (month_first, day_first)
  } else {
    (day_first, month_first)
  }

  DateMention {
    written: try (usual else other),
    first,
    after,
    is_order_guessed: usual is none or (order is none and other is not none and other != usual),
    is_century_guessed: short_year is not none,
  }
}

fn in_century(digits: Int) -> Int {
  digits + if digits < 70 { 2000 } else { 1900 }
}

fn checked(weekday: Weekday?, day: Int, month: Int, year: Int?) -> WrittenDate? {
  WrittenDate {
    weekday,
    day: try time.Day.of(day),
    month: try time.Month.of(month),
    year: if year is some(number) { some(try time.Year.of(number)) } else { none },
  }
}
