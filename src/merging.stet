// Merges the announcements that were repeated from week to week.
import time
import ./announcements { Announcement, Particulars }
import ./blocks { Block }

// An announcement and its repeats, earliest first.
pub type Entry { pub readonly copies: List<Announcement> }
  claim @copies.size > 0

  // Announcements that differ in a date or a time are never merged.
  claim every one in @copies {
    one.particulars.days == @copies[0].particulars.days
      and one.particulars.times == @copies[0].particulars.times
  }

  // Nor is one whose day can't be told, such as "tomorrow".
  claim @copies.size == 1 or not @copies[0].particulars.days.has(:unknown)

  // The harm: only the first is imported, so no repeat may be worded or scheduled differently.
  claim every one in @copies {
    one.particulars.wording == @copies[0].particulars.wording
      and one.particulars.schedule == @copies[0].particulars.schedule
  }

  // Another year's announcement is never taken for a repeat, though its words are the same.
  claim every at in 1..@copies.size { may_follow(@copies[at - 1], @copies[at]) }

// A repeat with no full date comes within 45 days or, if only its year is known, in the same year.
spec fn may_follow(last: Announcement, repeat: Announcement) -> Bool {
  repeat.kind is :standing
    or any day in repeat.particulars.days { day is :known(_) }
    or if last.issued is some(before) and repeat.issued is some(after) {
      after.day_number() - before.day_number() <= 45
        or (repeat.published is some(:year(year)) and before.day_number() >= new_year(year))
    }
}

pub fn Entry.first(self) -> read Announcement { @copies[0] }

// How many times the announcements hold this block.
pub spec fn times_held(announcements: [Announcement], block: Block) -> Int {
  announcements.sum(one => one.blocks.count(each => each == block))
}

// A monthly magazine's repeats are within this many days, and next year's aren't.
const longest_pause = 45

fn Entry.is_repeated_by(self, later: Announcement) -> Bool {
  particulars = @copies[0].particulars
  later.particulars == particulars
    and not particulars.days.has(:unknown)
    and not is_new_run(@copies[@copies.size - 1], later)
}

// "Carols on Christmas Eve" is a new announcement each year, though its words are the same.
fn is_new_run(last: Announcement, later: Announcement) -> Bool {
  is_timeless = later.kind is :standing or later.particulars.days.any(day => day is :known(_))
  not is_timeless
    and last.issued is some(before)
    and later.issued is some(after)
    and time.days_between(before, after) > longest_pause
    and (later.published is not some(:year(year)) or before.day_number() < new_year(year))
}

fn new_year(year: time.Year) -> Int { time.Date { year, month: 1, day: 1 }.day_number() }

// Whether the entry `later` has a reason not to be part of `earlier`, though they say the same.
spec fn is_another_run(earlier: Entry, later: Entry) -> Bool {
  first = later.copies[0]
  first.particulars.days.has(:unknown)
    or (first.kind is not :standing
      and every day in first.particulars.days { day is not :known(_) }
      and every one in earlier.copies {
        one.issued is some(before)
          and first.issued is some(after)
          and after.day_number() - before.day_number() > 45
          and (first.published is not some(:year(year)) or before.day_number() < new_year(year))
      })
}

// An announcement that's repeated is one entry, unless its day can't be told, or it has no full
// date and comes back after more than 45 days.
pub spec fn has_no_repeats(entries: [Entry]) -> Bool {
  every later in 0..entries.size {
    every earlier in 0..later {
      if entries[earlier].copies[0].particulars == entries[later].copies[0].particulars {
        is_another_run(entries[earlier], entries[later])
      }
    }
  }
}

// An announcement that's in no issue comes last.
fn order_of(one: Announcement) -> Int { one.issued?.day_number() else Int.max_value() }

pub fn merge(take announcements: List<Announcement>) -> List<Entry> {
  // Each announcement is in exactly one entry.
  claim every block: Block {
    result.sum(entry => times_held(entry.copies, block)) == times_held(old announcements, block)
  }

  claim has_no_repeats(result)

  // The copy that's imported is the earliest.
  claim every entry in result {
    every one in entry.copies {
      if one.issued is some(day) {
        entry.copies[0].issued is some(first) and first.day_number() <= day.day_number()
      }
    }
  }

  announcements.sort_by_int(one => order_of(one))
  var entries = List<Entry>(), latest = Map<Particulars, Int>()
  for at, one in announcements {
    invariant every block: Block {
      entries.sum(entry => times_held(entry.copies, block))
        == times_held(announcements[..at], block)
    }

    invariant has_no_repeats(entries)
    invariant every entry in entries {
      every each in entry.copies {
        order_of(entry.copies[0]) <= order_of(each) <= order_of(entry.copies[entry.copies.size - 1])
          and (at == announcements.size or order_of(each) <= order_of(announcements[at]))
      }
    }

    invariant every index, entry in entries {
      latest.get(entry.copies[0].particulars) is some(last)
        and index <= last < entries.size
        and entries[last].copies[0].particulars == entry.copies[0].particulars
    }

    if latest.get(one.particulars) is some(index) and entries[index].is_repeated_by(one) {
      entries[index].copies.push(one)
    } else {
      latest[one.particulars] = entries.size
      entries.push(Entry { copies: [one] })
    }
  }

  entries
}
