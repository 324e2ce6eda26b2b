// Merges the announcements that were repeated from week to week.
import time { TimeOfDay }
import ./announcements { Announcement }
import ./blocks { Block }
import ./kinds { Schedule }
import ./likeness { Day, Particulars }

// An announcement and its repeats, earliest first. Some may have grown by a sentence.
pub type Entry { pub readonly copies: List<Announcement>, pub readonly fullest_at: Int = 0 }
  claim 0 <= @fullest_at < @copies.size
  claim every one in @copies { order_of(@copies[0]) <= order_of(one) }

  // Announcements that differ in a date or a time are never merged.
  claim every one in @copies { is_timed_alike(one.particulars, @copies[0].particulars) }

  // Nor is one whose day can't be told, such as "tomorrow".
  claim @copies.size == 1 or not @copies[0].particulars.days.has(:unknown)

  // The harm: only the fullest is imported, so no repeat may say anything that it doesn't.
  claim every one in @copies { is_said_by(@copies[@fullest_at], one, @copies) }

  // Another year's announcement is never taken for a repeat, though its words are the same.
  claim every one in @copies {
    order_of(one) == order_of(@copies[0]) or is_reached(@copies, order_of(one))
  }

// Either may give a day or a time twice.
pub spec fn is_timed_alike(one: Particulars, other: Particulars) -> Bool {
  one.schedule == other.schedule
    and every day in one.days { other.days.has(day) }
    and every day in other.days { one.days.has(day) }
    and every time in one.times { other.times.has(time) }
    and every time in other.times { one.times.has(time) }
}

// Whether `fullest` begins with all the words and links of `one`, or of an exact repeat of it.
spec fn is_said_by(fullest: Announcement, one: Announcement, copies: [Announcement]) -> Bool {
  any same in copies {
    same.particulars == one.particulars
      and fullest.above == same.above
      and fullest.phrasing.begins_with(same.phrasing)
  }
}

// Whether a copy of this day follows an earlier one with no long pause.
spec fn is_reached(copies: [Announcement], day: Int) -> Bool {
  any last in copies {
    any repeat in copies {
      order_of(last) < day == order_of(repeat) and may_follow(last, repeat)
    }
  }
}

// A repeat with no full date comes within 45 days or, if only its year is known, in the same year.
spec fn may_follow(last: Announcement, repeat: Announcement) -> Bool {
  repeat.kind is :standing
    or any day in repeat.particulars.days { day is :known(_) }
    or if last.issued is some(before) and repeat.issued is some(after) {
      after.day_number() - before.day_number() <= 45
        or (repeat.published is some(:year(year)) and before.day_number() >= new_year(year))
    }
}

pub fn Entry.first(self) -> read Announcement { @copies[0] }

// The copy that's imported, which is the earliest with the longest wording.
pub fn Entry.fullest(self) -> read Announcement { @copies[@fullest_at] }

// Whether one of its copies has a wording that has since grown.
pub fn Entry.has_outgrown(self, one: Announcement) -> Bool {
  one.particulars.wording != @fullest().particulars.wording
}

pub fn Entry.has_grown(self) -> Bool { @copies.any(one => @has_outgrown(one)) }

// How many times the announcements hold this block.
pub spec fn times_held(announcements: [Announcement], block: Block) -> Int {
  announcements.sum(one => one.blocks.count(each => each == block))
}

// A monthly magazine's repeats are within this many days, and next year's aren't.
const longest_pause = 45

fn Entry.is_repeated_by(self, later: Announcement) -> Bool {
  particulars = @copies[0].particulars
  later.particulars == particulars
    and not particulars.days.has(:unknown)
    and not is_new_run(@copies[@copies.size - 1], later)
}

// "Carols on Christmas Eve" is a new announcement each year, though its words are the same.
fn is_new_run(last: Announcement, later: Announcement) -> Bool {
  is_timeless = later.kind is :standing or later.particulars.days.any(day => day is :known(_))
  not is_timeless
    and last.issued is some(before)
    and later.issued is some(after)
    and time.days_between(before, after) > longest_pause
    and (later.published is not some(:year(year)) or before.day_number() < new_year(year))
}

fn new_year(year: time.Year) -> Int { time.Date { year, month: 1, day: 1 }.day_number() }

// Whether the entry `later` has a reason not to be part of `earlier`, though they say the same.
spec fn is_another_run(earlier: Entry, later: Entry) -> Bool {
  first = later.copies[0]
  first.particulars.days.has(:unknown)
    or (first.kind is not :standing
      and every day in first.particulars.days { day is not :known(_) }
      and every one in earlier.copies {
        one.issued is some(before)
          and first.issued is some(after)
          and after.day_number() - before.day_number() > 45
          and (first.published is not some(:year(year)) or before.day_number() < new_year(year))
      })
}

// An announcement that's repeated is one entry, unless its day can't be told, or it has no full
// date and comes back after more than 45 days.
pub spec fn has_no_repeats(entries: [Entry]) -> Bool {
  every later in 0..entries.size {
    every earlier in 0..later {
      if entries[earlier].copies[0].particulars == entries[later].copies[0].particulars {
        is_another_run(entries[earlier], entries[later])
      }
    }
  }
}

// An announcement that's in no issue comes last.
pub fn order_of(one: Announcement) -> Int { one.issued?.day_number() else Int.max_value() }

pub fn merge(take announcements: List<Announcement>) -> List<Entry> {
  // Each announcement is in exactly one entry.
  claim every block: Block {
    result.sum(entry => times_held(entry.copies, block)) == times_held(old announcements, block)
  }

  claim has_no_repeats(result)
  claim every entry in result {
    every at in 1..entry.copies.size { may_follow(entry.copies[at - 1], entry.copies[at]) }
  }

  // Each repeat is exact, and the copy that's imported is the earliest.
  claim every entry in result {
    entry.fullest_at == 0 and every one in entry.copies {
      one.particulars == entry.copies[0].particulars
        and if one.issued is some(day) {
          entry.copies[0].issued is some(first) and first.day_number() <= day.day_number()
        }
    }
  }

  announcements.sort_by_int(one => order_of(one))
  var entries = List<Entry>(), latest = Map<Particulars, Int>()
  for at, one in announcements {
    invariant every block: Block {
      entries.sum(entry => times_held(entry.copies, block))
        == times_held(announcements[..at], block)
    }

    invariant has_no_repeats(entries)
    invariant every entry in entries {
      every each in entry.copies {
        order_of(entry.copies[0]) <= order_of(each) <= order_of(entry.copies[entry.copies.size - 1])
          and (at == announcements.size or order_of(each) <= order_of(announcements[at]))
      }
    }

    invariant every index, entry in entries {
      latest.get(entry.copies[0].particulars) is some(last)
        and index <= last < entries.size
        and entries[last].copies[0].particulars == entry.copies[0].particulars
    }

    if latest.get(one.particulars) is some(index) and entries[index].is_repeated_by(one) {
      entries[index].copies.push(one)
    } else {
      latest[one.particulars] = entries.size
      entries.push(Entry { copies: [one] })
    }
  }

  entries
}

// Earliest first, and then by page name and line.
pub fn turn_of(one: Announcement) -> (Int, Str, Int) {
  (order_of(one), one.blocks[0].page, one.blocks[0].line)
}

// Whether `later` came out on the entry's first day, or after that with no long pause.
pub fn Entry.reaches(self, later: Announcement) -> Bool {
  claim if result { @leads_to(later) }

  earlier = @copies.partition_point(one => order_of(one) < order_of(later))
  if earlier == 0 { return order_of(@copies[0]) == order_of(later) }
  not is_new_run(@copies[earlier - 1], later)
}

pub spec fn Entry.holds(self, other: Entry) -> Bool {
  every one in other.copies { @copies.has(one) }
}

spec fn Entry.leads_to(self, later: Announcement) -> Bool {
  order_of(@copies[0]) == order_of(later)
    or any last in @copies { order_of(last) < order_of(later) and may_follow(last, later) }
}

pub spec fn can_be_one(shorter: Entry, longer: Entry) -> Bool {
  (short, long) = (shorter.fullest(), longer.fullest())
  (shorter.leads_to(longer.copies[0]) or longer.leads_to(shorter.copies[0]))
    and not short.particulars.days.has(:unknown)
    and is_timed_alike(short.particulars, long.particulars)
    and short.above == long.above
    and long.phrasing.begins_with(short.phrasing)
}

// Whether the two can be one entry, in the words of `longer`.
pub fn may_join(shorter: Entry, longer: Entry) -> Bool {
  claim if result { can_be_one(shorter, longer) }

  (short, long) = (shorter.fullest(), longer.fullest())
  (shorter.reaches(longer.first()) or longer.reaches(shorter.first()))
    and not short.particulars.days.has(:unknown)
    and Timing(short.particulars) == Timing(long.particulars)
    and short.above == long.above
    and long.phrasing.begins_with(short.phrasing)
}

// An announcement's days and times, each once.
pub data Timing { days: List<Day>, times: List<TimeOfDay>, schedule: Schedule? }

pub fn Timing.new(particulars: Particulars) -> Timing {
  Timing {
    days: Set.of(particulars.days).keys(),
    times: Set.of(particulars.times).keys(),
    schedule: particulars.schedule,
  }
}

pub fn join(take shorter: Entry, take longer: Entry) -> Entry {
  proved require can_be_one(shorter, longer)
  claim result.holds(old shorter) and result.holds(old longer)
  claim every block: Block {
    times_held(result.copies, block)
      == times_held((old shorter).copies, block) + times_held((old longer).copies, block)
  }

  spec long = longer.fullest()
  spec both = longer.copies + shorter.copies
  prove every one in both { is_timed_alike(one.particulars, long.particulars) } by {
    timed_as_fullest(longer, long.particulars)
    timed_as_fullest(shorter, long.particulars)
  }

  prove every one in both { is_said_by(long, one, both) }
  spec earliest = min(order_of(shorter.copies[0]), order_of(longer.copies[0]))
  prove every one in both { order_of(one) == earliest or is_reached(both, order_of(one)) } by {
    no_pause(shorter, longer)
  }

  var Entry { copies, fullest_at } = take longer
  copies.append(take shorter.copies)
  fullest_at = put_in_order(edit copies, fullest_at)
  proof still_reached(both, copies)
  prove order_of(copies[0]) == earliest
  Entry { copies, fullest_at }
}

proof fn timed_as_fullest(entry: Entry, other: Particulars) {
  require is_timed_alike(entry.fullest().particulars, other)
  claim every one in entry.copies { is_timed_alike(one.particulars, other) }
}

proof fn no_pause(shorter: Entry, longer: Entry) {
  require can_be_one(shorter, longer)
  claim every one in longer.copies + shorter.copies {
    order_of(one) == min(order_of(shorter.copies[0]), order_of(longer.copies[0]))
      or is_reached(longer.copies + shorter.copies, order_of(one))
  }
}

proof fn still_reached(copies: [Announcement], more: [Announcement]) {
  require every one in copies { more.has(one) }
  claim every day: Int {
    if is_reached(copies, day) { is_reached(more, day) }
  }
}

// Returns the new position of the copy that was at `at`.
fn put_in_order(edit copies: List<Announcement>, at: Int) -> Int {
  require 0 <= at < copies.size
  claim 0 <= result < copies.size and copies[result] == (old copies)[at]
  claim copies.size == (old copies).size
  claim every one in copies {
    (old copies).has(one) and order_of(copies[0]) <= order_of(one)
  }

  claim every one in old copies { copies.has(one) }
  claim every block: Block { times_held(copies, block) == times_held(old copies, block) }

  marked = copies.remove(at)
  copies.sort_by(one => turn_of(one))
  prove every one in copies { order_of(copies[0]) <= order_of(one) }
  day = order_of(marked)
  position = copies.partition_point(
    one => order_of(one) < day or (order_of(one) == day and turn_of(one) < turn_of(marked))
  )
  prove if position > 0 { order_of(copies[position - 1]) <= order_of(marked) }
  spec rest = copies
  spec earliest = if position == 0 { order_of(marked) } else { order_of(copies[0]) }
  copies.insert(position, marked)
  prove order_of(copies[0]) == earliest
  prove every one in copies { one == (old copies)[at] or rest.has(one) }
  position
}
