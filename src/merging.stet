// Merges the announcements that were repeated from week to week.
import time
import ./announcements { Announcement, Particulars }
import ./blocks { Block }

// An announcement and its repeats, earliest first.
pub type Entry { pub readonly copies: List<Announcement> }
  claim @copies.size > 0

  // Announcements that differ in a date or a time are never merged.
  claim every one in @copies {
    one.particulars.days == @copies[0].particulars.days
      and one.particulars.times == @copies[0].particulars.times
  }

  // Nor is one whose day can't be told, such as "tomorrow".
  claim @copies.size == 1 or not @copies[0].particulars.days.has(:unknown)

  // The harm: only the first is imported, so no repeat may be worded or scheduled differently.
  claim every one in @copies {
    one.particulars.wording == @copies[0].particulars.wording
      and one.particulars.schedule == @copies[0].particulars.schedule
  }

pub fn Entry.first(self) -> read Announcement { @copies[0] }

// How many times the announcements hold this block.
pub spec fn times_held(announcements: [Announcement], block: Block) -> Int {
  announcements.sum(one => one.blocks.count(each => each == block))
}

// A monthly magazine's repeats are within this many days, and next year's aren't.
const longest_pause = 45

fn Entry.is_repeated_by(self, later: Announcement) -> Bool {
  particulars = @copies[0].particulars
  later.particulars == particulars
    and not particulars.days.has(:unknown)
    and not is_new_run(@copies[@copies.size - 1], later)
}

// "Carols on Christmas Eve" is a new announcement each year, though its words are the same.
fn is_new_run(last: Announcement, later: Announcement) -> Bool {
  is_timeless = later.kind is :standing or later.particulars.days.any(day => day is :known(_))
  not is_timeless
    and last.issued is some(before)
    and later.issued is some(after)
    and time.days_between(before, after) > longest_pause
}

pub fn merge(take announcements: List<Announcement>) -> List<Entry> {
  // Each announcement is in exactly one entry.
  claim every block: Block {
    result.sum(entry => times_held(entry.copies, block)) == times_held(old announcements, block)
  }

  announcements.sort_by_int(one => one.issued?.day_number() else Int.max_value())
  var entries = List<Entry>(), latest = Map<Particulars, Int>()
  for at, one in announcements {
    invariant every block: Block {
      entries.sum(entry => times_held(entry.copies, block))
        == times_held(announcements[..at], block)
    }

    if latest.get(one.particulars) is some(index) and entries[index].is_repeated_by(one) {
      entries[index].copies.push(one)
    } else {
      latest[one.particulars] = entries.size
      entries.push(Entry { copies: [one] })
    }
  }

  entries
}
