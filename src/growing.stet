// Merges a notice with a later one that has grown from it by a sentence.
import ./announcements { Above, Announcement }
import ./blocks { Block }
import ./kinds { Kind }
import ./merging { Entry, Timing, order_of, times_held }
import ./sentences { Phrasing, Stop }

// Whether each run has all of its copies in one of the entries.
pub spec fn keeps_whole(entries: [Entry], runs: [Entry]) -> Bool {
  every run in runs {
    any entry in entries { entry.holds(run) }
  }
}

// `runs` have only exact repeats. They're earliest first, and so is the result.
pub fn grow(take runs: List<Entry>) -> List<Entry> {
  // Each block is still in exactly one entry.
  claim every block: Block {
    result.sum(entry => times_held(entry.copies, block))
      == (old runs).sum(run => times_held(run.copies, block))
  }

  // Repeats that were merged are never parted.
  claim keeps_whole(result, old runs)

  // The first copy, which gives an entry its `published`, is still the earliest.
  claim every entry in result {
    every one in entry.copies {
      if one.issued is some(day) {
        entry.copies[0].issued is some(first) and first.day_number() <= day.day_number()
      }
    }
  }

  index = Index(runs)
  var slots = slots_of(runs)

  // Whatever grows into an entry came out before it, and so has joined it by its turn.
  for at in 0..slots.size {
    invariant every block: Block {
      times_in(slots, block) == (old runs).sum(run => times_held(run.copies, block))
    }

    invariant every run in old runs { has_whole(slots, run) }

    if target_of(slots, at, index.continuing(at)) is some(target) { move(edit slots, at, target) }
  }

  slots.sort_by_int(slot => slot.place)
  entries_of(slots)
}

// An entry, unless it has joined another, and the position of its earliest run.
data Slot { entry: Entry?, place: Int }

spec fn Slot.times_held(self, block: Block) -> Int {
  if @entry is some(entry) { times_held(entry.copies, block) } else { 0 }
}

spec fn times_in(slots: [Slot], block: Block) -> Int { slots.sum(slot => slot.times_held(block)) }

spec fn has_whole(slots: [Slot], run: Entry) -> Bool {
  any slot in slots { slot.entry is some(entry) and entry.holds(run) }
}

spec fn can_move(slots: [Slot], from: Int, to: Int) -> Bool {
  0 <= from < slots.size
    and 0 <= to < slots.size
    and from != to
    and slots[from].entry is some(shorter)
    and slots[to].entry is some(longer)
    and merging.can_be_one(shorter, longer)
}

fn slots_of(take runs: List<Entry>) -> List<Slot> {
  claim every block: Block {
    times_in(result, block) == (old runs).sum(run => times_held(run.copies, block))
  }

  claim every run in old runs { has_whole(result, run) }

  var slots = List<Slot>()
  for place, entry in take runs {
    invariant slots.size == place
      and every done in 0..place { slots[done].entry == (old runs)[done] }

    slots.push(Slot { entry, place })
  }

  slots
}

fn move(edit slots: List<Slot>, from: Int, to: Int) {
  proved require can_move(slots, from, to)
  claim every block: Block { times_in(slots, block) == times_in(old slots, block) }
  claim every run: Entry {
    if has_whole(old slots, run) { has_whole(slots, run) }
  }

  shorter = slots[from].entry.take() else panic("it hasn't moved yet")
  longer = slots[to].entry.take() else panic("its turn is still to come")
  place = min(slots[from].place, slots[to].place)
  slots[to] = Slot { entry: merging.join(shorter, longer), place }
}

fn entries_of(take slots: List<Slot>) -> List<Entry> {
  claim every block: Block {
    result.sum(entry => times_held(entry.copies, block)) == times_in(old slots, block)
  }

  claim every slot in old slots {
    if slot.entry is some(entry) { result.has(entry) }
  }

  var entries = List<Entry>()
  for slot in take slots {
    if take slot.entry is some(entry) { entries.push(entry) }
  }

  entries
}

// The first of the candidates that the entry at `at` has grown into.
fn target_of(slots: [Slot], at: Int, candidates: [Candidate]) -> Int? {
  claim if result is some(target) { can_move(slots, at, target) }

  shorter = try slots[at].entry
  day = order_of(shorter.fullest())
  for each in candidates[candidates.partition_point(each => each.day <= day)..] {
    if slots[each.at].entry is some(longer) and has_grown(shorter, longer) { return each.at }
  }

  none
}

fn has_grown(shorter: Entry, longer: Entry) -> Bool {
  claim if result { merging.can_be_one(shorter, longer) }
  claim if result { order_of(shorter.fullest()) < order_of(longer.fullest()) }

  (short, long) = (shorter.fullest(), longer.fullest())
  short.kind == long.kind
    and order_of(short) < order_of(long)
    and (not short.is_titled_from_above or short.title == long.title)
    and shorter.reaches(long)
    and long.phrasing.continues(short.phrasing)
    and merging.may_join(shorter, longer)
}

// Finds the runs that may continue each run, so that not every pair has to be compared. It goes by
// digests, and `has_grown` decides.
type Index { wholes: List<u64?>, beginnings: Map<u64, List<Candidate>> }

// A run's position, and the day that it first came out.
data Candidate { at: Int, day: Int }

// What an announcement shares with any that it grows into, apart from its words and links.
data Frame { kind: Kind, timing: Timing, above: Above }

fn Index.new(runs: [Entry]) -> Index {
  var index = Index { wholes: List.filled(runs.size, none), beginnings: Map() }
  var frames = Map<Frame, Int>()
  positions = List.filled_by(runs.size, at => at).filter(at => may_grow(runs[at].first()))
  for at in positions.sorted_by(at => merging.turn_of(runs[at].first())) {
    one = runs[at].first()
    frame = Frame { kind: one.kind, timing: Timing(one.particulars), above: one.above }
    next = frames.size
    var all = digests(one.phrasing, u64(frames.get_or_insert(frame, next)))
    index.wholes[at] = all.pop()
    for digest in all {
      index.beginnings.get_or_insert(digest, []).push(Candidate { at, day: order_of(one) })
    }
  }

  index
}

// It takes a day of issue to tell which of two came out later.
fn may_grow(one: Announcement) -> Bool {
  one.issued is not none and not one.particulars.days.has(:unknown)
}

// They're earliest first, and then by page name and line.
fn Index.continuing(self, at: Int) -> [Candidate] {
  @beginnings.get(@wholes[at] else return []) else return []
}

// A digest of the words and links before each stop, and last of them all.
fn digests(phrasing: Phrasing, seed: u64) -> List<u64> {
  var all = List<u64>(), done = Stop { words: 0, links: 0 }
  var words = mixed(0, seed.le_bytes()), links = words
  for stop in phrasing.stops + [phrasing.end()] {
    words = mixed(words, phrasing.words[done.words..stop.words])
    for link in phrasing.links[done.links..stop.links] { links = mixed(links, link) }
    all.push(mixed(words, links.le_bytes()))
    done = stop
  }

  all
}

// This is the step of the FNV-1a hash.
fn mixed(start: u64, bytes: [u8]) -> u64 {
  var digest = start
  for byte in bytes { digest = (digest ^ u64(byte)) *% 0x100_0000_01b3 }
  digest
}
