// A date with no year is told apart as the next such day after its issue. By itself, that would
// make "Book by 25 September" another day once it had passed. A full date beside it shows that it
// isn't.
import time { Date }
import ./announcements { Announcement }
import ./blocks { Block }
import ./likeness { Day }
import ./merging { order_of, times_held }
import ./occasions

// A date with no year, and a number for the full dates that it's given with.
data Key { full_dates: Int, month: time.Month, day: time.Day }

// Where such a date was last seen, the year that its issue gave it, and the year that it kept.
data Sighting { issue: Date, year: Int, kept: Int }

// Lets each date with no year keep the year that it had in the last issue with the same full dates.
pub fn keep_years(edit all: List<Announcement>) {
  claim every block: Block { times_held(all, block) == times_held(old all, block) }

  var numbers = Map<List<Date>, Int>(), sightings = Map<Key, Sighting>()
  for at in List.filled_by(all.size, at => at).sorted_by(at => order_of(all[at])) {
    days = copy all[at].particulars.days
    dates = full_dates(days)
    (some(issue), some(latest)) = (all[at].issued, dates.last()) else continue
    next = numbers.size
    number = numbers.get_or_insert(dates, next)
    for index, each in days {
      :next_after_issue(year, month, day) = each else continue
      key = Key { full_dates: number, month, day }
      var kept = year
      if sightings.get(key) is some(last) and last.is_same_day(issue, year, latest) {
        kept = last.kept
      }

      sightings[key] = Sighting { issue, year, kept }
      all[at].set_unknown_year(index, kept)
    }
  }
}

// Each once, and earliest first.
fn full_dates(days: [Day]) -> List<Date> {
  dates =
    days.filter_map(day => if day is :known(date) | :stood_under(date) { some(date) } else { none })
  Set.of(dates).keys().sorted()
}

// After a long pause, "Supper on 5 October, as each year since 3 May 2015" is another year's.
fn Sighting.is_same_day(self, issue: Date, year: Int, latest: Date) -> Bool {
  year == @year or issue <= latest or time.days_between(@issue, issue) <= occasions.half_year
}
