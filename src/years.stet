// Turns a date as a page writes it into a calendar date, and decides when a missing year may be
// filled in.
import time { Date }

pub type Weekday = Int where 1 <= it <= 7  // 1 is Monday.

// A date as it's written, which may not exist, as "31 April" doesn't.
pub data WrittenDate {
  weekday: Weekday? = none,
  day: time.Day,
  month: time.Month,
  year: time.Year? = none,
}

// The date of a page or of a part of one, as exactly as the page gives it.
pub type PageDate = day(Date) | month(time.YearMonth) | year(time.Year)

pub fn PageDate.first_day(self) -> Date {
  match self {
    :day(date) => date
    :month(month) => Date { year: month.year, month: month.month, day: 1 }
    :year(year) => Date { year, month: 1, day: 1 }
  }
}

// What's dated only by its year may have come out at any time in it, so it sorts after the rest.
pub fn PageDate.day_of_issue(self) -> Date {
  if self is :year(year) { Date { year, month: 12, day: 31 } } else { @first_day() }
}

pub fn PageDate.text(self) -> Text {
  match self {
    :day(date) => "{date}"
    :month(month) => "{month}"
    :year(year) => "{year}"
  }
}

pub type Reading =
  | stated(Date)
  | stated_with_wrong_weekday(Date)
  | year_filled(Date)
  | no_weekday
  | no_page_date
  | weekday_disagrees
  | no_such_day

pub fn Reading.date(self) -> Date? {
  match self {
    :stated(date) | :stated_with_wrong_weekday(date) | :year_filled(date) => date
    :no_weekday | :no_page_date | :weekday_disagrees | :no_such_day => none
  }
}

// Whether a page with this date can be taken to mean that month without naming its year.
spec fn is_in_reach(page: PageDate, year: Int, month: Int) -> Bool {
  match page {
    :day(date) => is_near(date.year, date.month, year, month)
    :month(whole) => is_near(whole.year, whole.month, year, month)
    :year(own) => year == own
  }
}

spec fn is_near(page_year: Int, page_month: Int, year: Int, month: Int) -> Bool {
  months_later = (year * 12 + month) - (page_year * 12 + page_month)
  -6 <= months_later <= 6 or (year == page_year and months_later > 0)
}

pub fn read(written: WrittenDate, page: PageDate?) -> Reading {
  // The day and the month are never changed, and nor is a year that's stated.
  claim if result.date() is some(date) {
    date.day == written.day
      and date.month == written.month
      and (written.year is none or written.year == date.year)
  }

  // A missing year is filled in only when the page's date and the stated weekday agree, and the
  // result then says that it was filled in.
  claim if written.year is none and result.date() is some(date) {
    result is :year_filled(_)
      and written.weekday == date.weekday()
      and page is some(page_date)
      and is_in_reach(page_date, date.year, date.month)
  }

  // When they do agree, it is filled in.
  claim if written.year is none and page is some(page_date) {
    every year: Int {
      if is_in_reach(page_date, year, written.month)
          and Date.of(year, written.month, written.day) is some(date)
          and written.weekday == date.weekday() {
        result is :year_filled(_)
      }
    }
  }

  // A date only passes as plainly stated if it has its year, and no other weekday.
  claim if result is :stated(date) {
    written.year == date.year and (written.weekday else date.weekday()) == date.weekday()
  }

  // The harm: a guess never puts an event in a year far from that of its page.
  claim if result is :year_filled(date) {
    page is some(page_date) and -1 <= date.year - page_date.first_day().year <= 1
  }

  if written.year is some(year) {
    date = Date.of(year, written.month, written.day) else return :no_such_day
    is_wrong = written.weekday is some(weekday) and weekday != date.weekday()
    return if is_wrong { :stated_with_wrong_weekday(date) } else { :stated(date) }
  }

  leap_year = 2000
  if written.day > time.days_in_month(leap_year, written.month) { return :no_such_day }
  if written.weekday is none { return :no_weekday }
  fill_year(written, page else return :no_page_date)
}

// A date falls on different weekdays in neighboring years, so at most one year can fit.
fn fill_year(written: WrittenDate, page: PageDate) -> Reading {
  start = page.first_day()
  months_later = written.month - start.month
  is_whole_year = page is :year(_)
  if months_later >= -6 and on_its_weekday(written, start.year) is some(date) {
    return :year_filled(date)
  }

  if not is_whole_year and not (-6 < months_later < 6) {
    neighbor = if months_later < 0 { start.year + 1 } else { start.year - 1 }
    if on_its_weekday(written, neighbor) is some(date) { return :year_filled(date) }
  }

  :weekday_disagrees
}

fn on_its_weekday(written: WrittenDate, year: Int) -> Date? {
  date = try Date.of(year, written.month, written.day)
  if written.weekday == date.weekday() { date } else { none }
}
