// Tells whether entries that are worded differently are on the same days and at the same times.
// It goes by their pages alone, so no answer can change what it says.
import time { Date, TimeOfDay }
import ./announcements { Announcement }
import ./headings { heads_news }
import ./kinds { Schedule }
import ./likeness { Day, Particulars }
import ./lines
import ./merging { Entry }
import ./wording { Period }

// When an entry's pages say that it is. Each day and each time is here once.
pub type Occasion {
  days: List<Day>,
  times: List<TimeOfDay>,
  schedule: Schedule?,
  periods: List<Period>,
  // Its first and last issues, if the same words would mean another day in another year.
  run: (Date, Date)?,
}

// Whether the pages of two entries give the same days and times, and none that can't be told.
pub spec fn is_simultaneous(one: Entry, other: Entry) -> Bool {
  opaque
  gives_all_of(one.copies[0].particulars, other.copies[0].particulars)
    and gives_all_of(other.copies[0].particulars, one.copies[0].particulars)
}

spec fn gives_all_of(one: Particulars, other: Particulars) -> Bool {
  every time in other.times { one.times.has(time) } and every day in other.days {
    match day {
      :known(date) | :stood_under(date) =>
        one.days.has(:known(date)) or one.days.has(:stood_under(date))
      :next_after_issue(_, _, _) | :partial(_) => one.days.has(day)
      :unknown => false
    }
  }
}

// Whether the entries at `repeats` may be merged into the one at `at`.
pub fn may_merge(entries: [Entry], at: Int, repeats: [Int]) -> Bool {
  claim if result {
    every each in repeats { is_simultaneous(entries[at], entries[each]) }
  }

  if repeats.is_empty() { return true }
  (first, others) = (Occasion(entries[at]), repeats.map(each => Occasion(entries[each])))
  if not coincide(first, others) { return false }
  prove every index, each in repeats { is_simultaneous(entries[at], entries[each]) } by {
    same_occasion(entries[at], entries[each], first, others[index])
  }

  true
}

proof fn same_occasion(one: Entry, other: Entry, first: Occasion, second: Occasion) {
  require first.is_of(one.copies[0].particulars) and second.is_of(other.copies[0].particulars)
  require has_same_days(first, second)
  claim is_simultaneous(one, other)

  prove every day in first.days { second.days.has(day) }
  prove every day in second.days { first.days.has(day) }
}

spec fn Occasion.is_of(self, particulars: Particulars) -> Bool {
  every time in particulars.times { @times.has(time) }
    and every time in @times { particulars.times.has(time) }
    and every day in particulars.days { @days.has(plain(day)) }
    and every day in @days {
      any given in particulars.days { plain(given) == day }
    }
}

pub fn Occasion.new(entry: Entry) -> Occasion {
  claim result.is_of(entry.copies[0].particulars)

  first = entry.first()
  days = Set.of(first.particulars.days.map(day => plain(day))).keys()
  times = Set.of(first.particulars.times).keys()
  is_yearly = first.kind is not :standing
    and not days.any(day => day is :known(_))
    and (not times.is_empty() or days.any(day => day is :next_after_issue(_, _, _)))
  issues = entry.copies.filter_map(one => one.issued)
  Occasion {
    days,
    times,
    schedule: first.particulars.schedule,
    periods: periods_of(entry.fullest()),
    run: if is_yearly and not issues.is_empty() {
      (issues[0], issues[issues.size - 1])
    } else {
      none
    },
  }
}

// A day is the same whether it's in the text or above it.
fn plain(day: Day) -> Day {
  if day is :stood_under(date) { :known(date) } else { day }
}

fn periods_of(one: Announcement) -> List<Period> {
  var all = one.blocks.map(block => lines.parse(block.text(), none))
  section = lines.parse(one.section else "", none)
  if not heads_news(section) { all.push(section) }
  Set.of(all.flat_map(line => wording.periods_named(line))).keys()
}

// Whether the others may all be repeats of the first.
pub fn coincide(first: Occasion, others: [Occasion]) -> Bool {
  claim if result {
    every other in others { has_same_days(first, other) }
  }

  all = [first] + others
  schedules = all.filter_map(each => each.schedule)
  runs = all.filter_map(each => each.run)
  others.all(other => has_same_days(first, other))
    and not runs.any(run => is_another_year(runs[0], run))
    and schedules.all(schedule => schedule == schedules[0])
    and name_same(all, period => period is :weekday(_, _))
    and name_same(all, period => period is :day(_))
    and name_same(all, period => period is :month(_))
    and name_same(all, period => period is :year(_))
}

// Where there are several times, only the order shows which day has which.
fn has_same_days(one: Occasion, other: Occasion) -> Bool {
  one.times == other.times
    and not one.days.has(:unknown)
    and (one.days == other.days or (one.times.size <= 1 and Set.of(one.days) == Set.of(other.days)))
}

pub const half_year = 183  // In days.

// "Carols on Christmas Eve at 4pm" is on another day each year, though it has no date.
fn is_another_year(one: (Date, Date), other: (Date, Date)) -> Bool {
  max(time.days_between(one.1, other.0), time.days_between(other.1, one.0)) > half_year
}

// Whether those that name any periods of this sort name the same ones.
fn name_same(all: [Occasion], is_wanted: fn(Period) -> Bool) -> Bool {
  named = all.map(each => Set.of(each.periods.filter(is_wanted))).filter(set => not set.is_empty())
  named.all(set => set == named[0])
}
