// Finds what two announcements must share to be the same one.
import time { Date, TimeOfDay }
import ./contexts { Context, LoneWord }
import ./footings { Footing }
import ./kinds { Schedule }
import ./lines { Line }
import ./page_facts { PageFacts }
import ./passages { Passage, is_read_in }
import ./wording
import ./years { WrittenDate }

// A day that an announcement speaks of, as far as it can be told from other days.
pub type Day =
  | known(Date)
  | stood_under(Date)  // It belongs to this day, though its text doesn't show it.
  | next_after_issue(Int, time.Month, time.Day)  // The year only tells days apart, and isn't shown.
  | partial(PartialDate)
  | unknown  // As "tomorrow" is. It may differ from any day, even another that's written the same.

// What's known of a day that has no date.
pub type PartialDate =
  | month_of_year(time.YearMonth)
  | month(time.Month)
  | number(Text)  // A year, or the day of some month, as in "Sat 12th".
  | part_of_day(Text)

// All that two announcements must share to be the same one.
pub data Particulars { wording: Text, days: List<Day>, times: List<TimeOfDay>, schedule: Schedule? }

pub spec fn has_dates(days: [Day], line: Line) -> Bool {
  every mention in line.dates {
    any day in days { stands_for(day, mention.written) }
  }
}

// An unknown day stands for any, since it's never merged.
pub spec fn stands_for(day: Day, written: WrittenDate) -> Bool {
  match day {
    :known(date) | :stood_under(date) => date.day == written.day
      and date.month == written.month
      and (written.year else date.year) == date.year
    :next_after_issue(_, month, number) => month == written.month and number == written.day
    :partial(_) => false
    :unknown => true
  }
}

pub fn particulars_of(
  entry: [Passage],
  context: Context,
  section: Passage?,
  footing: Footing,
  schedule: Schedule?,
  issued: Date?,
) -> Particulars {
  claim every passage in entry { has_dates(result.days, passage.line) }
  claim every passage in footing.belongs_to() { has_dates(result.days, passage.line) }
  claim every passage in entry {
    every mention in passage.line.times { result.times.has(mention.time) }
  }

  claim result.schedule == schedule
  claim every day in result.days {
    if day is :known(date) {
      is_read_in(entry, date)
        or (section is some(heading) and heading.has_read(date))
        or (footing.shown is some(shown) and shown.has_read(date))
    }
  }

  var said = copy entry
  if section is some(heading) { said.push(heading) }
  if footing.shown is some(above) { said.push(above) }
  Particulars {
    wording: wording_of(entry, said, has_section: section is not none),
    days: all_days(entry, said, footing.unshown, context, issued),
    times: entry.flat_map(passage => passage.line.times.map(mention => mention.time)),
    schedule,
  }
}

// `said` is the entry, and then the heading and the date that are shown with it.
fn wording_of(entry: [Passage], said: [Passage], has_section: Bool) -> Text {
  links = entry.flat_map(passage => passage.block.spans.filter_map(span => span.link))
  var words = said.map(passage => wording.normalized(passage.line))

  // A heading's words aren't in the text, so they can't stand in for a repeat's last words.
  if has_section { words.insert(entry.size, "\n") }
  (words + links).join(" ")
}

// The days that are said, those that are only implied, and those that the entry stands under.
fn all_days(
  entry: [Passage],
  said: [Passage],
  unshown: [Passage],
  context: Context,
  issued: Date?,
) -> List<Day> {
  claim every passage in said { has_dates(result, passage.line) }
  claim every passage in unshown { has_dates(result, passage.line) }
  claim every day in result {
    if day is :known(date) { is_read_in(said, date) }
  }

  written = said.flat_map(passage => days_of(passage, issued))
  implied = implied_days(entry, said, context, is_dated: not written.is_empty())
  above = unshown.flat_map(passage => unshown_days(passage, issued))
  days = written + implied + above
  days + sermon_days(context.page, days)
}

fn implied_days(entry: [Passage], said: [Passage], context: Context, is_dated: Bool) -> List<Day> {
  claim every day in result { day is not :known(_) }

  is_relative =
    (not is_dated and is_listed_time(entry, context)) or kinds.has_relative_day(said, context)
  var days: List<Day> = if is_relative { [:unknown] } else { [] }
  if kinds.lone_word_above(entry, context.setting) is some(word) { days.push(day_under(word)) }
  days
}

// A time in a list of the day's or the week's times is on another day in the next issue.
fn is_listed_time(entry: [Passage], context: Context) -> Bool {
  kinds.has_time(entry)
    and (entry[0].line.starts_with_time()
      or wording.points_to(lines.parse(context.section else "", none), "week"))
    and not kinds.is_regular(entry, context)
}

table day_under(word: LoneWord) -> Day {
  :weekday      => :unknown
  :month(month) => :partial(:month(month))
}

// The same sermon on another day's page is another notice. Its day may be among `days` already.
fn sermon_days(page: PageFacts, days: [Day]) -> List<Day> {
  claim every day in result { day is not :known(_) }

  day = page.only_sermon()?.day else return []
  if days.has(:known(day)) or days.has(:stood_under(day)) { [] } else { [:stood_under(day)] }
}

fn days_of(passage: Passage, issued: Date?) -> List<Day> {
  claim has_dates(result, passage.line)
  claim every day in result {
    if day is :known(date) { passage.has_read(date) }
  }

  var days = List<Day>()
  for index, mention in passage.line.dates {
    invariant days.size == index
    invariant every done in 0..index { stands_for(days[done], passage.line.dates[done].written) }

    (month, day) = (mention.written.month, mention.written.day)
    days.push(match (passage.date(index), issued) {
      (some(date), _) => :known(date)
      (none, some(issue)) => :next_after_issue(
        issue.year + if (month, day) < (issue.month, issue.day) { 1 } else { 0 },
        month,
        day,
      )
      (none, none) => :unknown
    })
  }

  if wording.points_to(passage.line, "month") {
    days.push(issued.map(issue => Day.partial(:month_of_year(issue.year_month()))) else :unknown)
  }

  if wording.points_to(passage.line, "year") {
    days.push(issued.map(issue => Day.partial(:number("{issue.year}"))) else :unknown)
  }

  days
}

// The days of a date that an entry belongs to, but doesn't show.
fn unshown_days(above: Passage, issued: Date?) -> List<Day> {
  claim has_dates(result, above.line)
  claim every day in result { day is not :known(_) }

  if above.readings.is_empty() {
    return [partial_date_of(above.line).map(date => Day.partial(date)) else :unknown]
  }

  days =
    days_of(above, issued).map(day => if day is :known(date) { Day.stood_under(date) } else { day })
  days + above.line.parts_of_day().map(part => Day.partial(:part_of_day(part)))
}

// A line with no date may still give a month, a year, or a day of some month.
fn partial_date_of(line: Line) -> PartialDate? {
  match line.page_date() {
    some(:month(month)) => :month_of_year(month)
    some(year) => :number(year.text())
    none => :number(try line.tokens.first_where(token => token.kind is :number)?.text)
  }
}
