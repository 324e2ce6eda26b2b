// Merges a notice with a later one that has grown from it by a sentence.
import ./announcements { Above, Announcement }
import ./kinds { Kind }
import ./merging { Entry, Timing, order_of }
import ./sentences { Phrasing, Stop }

// `runs` have only exact repeats. They're earliest first, and so is the result.
pub fn grow(take runs: List<Entry>) -> List<Entry> {
  index = Index(runs)
  var slots = List<Slot?>()
  for place, entry in take runs { slots.push(Slot { entry, place }) }

  // Whatever grows into an entry came out before it, and so has joined it by its turn.
  for at in 0..slots.size {
    target = target_of(slots, at, index.continuing(at)) else continue
    (some(shorter), some(longer)) =
      (slots[at].take(), slots[target].take()) else panic("neither has joined another yet")
    place = min(shorter.place, longer.place)
    slots[target] = Slot { entry: merging.join(take shorter.entry, take longer.entry), place }
  }

  var entries = List<Entry>()
  slots.sort_by_int(slot => slot?.place else 0)
  for slot in take slots {
    if take slot is some(kept) { entries.push(take kept.entry) }
  }

  entries
}

// An entry, and the position of its earliest run.
data Slot { entry: Entry, place: Int }

// The first of the candidates that the entry at `at` has grown into.
fn target_of(slots: [Slot?], at: Int, candidates: [Candidate]) -> Int? {
  shorter = (try slots[at]).entry
  day = order_of(shorter.fullest())
  later = candidates[candidates.partition_point(each => each.day <= day)..]
  later.first_where(each => slots[each.at] is some(longer) and has_grown(shorter, longer.entry))?.at
}

fn has_grown(shorter: Entry, longer: Entry) -> Bool {
  (short, long) = (shorter.fullest(), longer.fullest())
  short.kind == long.kind
    and (not short.is_titled_from_above or short.title == long.title)
    and shorter.reaches(long)
    and long.phrasing.continues(short.phrasing)
    and merging.may_join(shorter, longer)
}

// Finds the runs that may continue each run, so that not every pair has to be compared. It goes by
// digests, and `has_grown` decides.
type Index { wholes: List<u64?>, beginnings: Map<u64, List<Candidate>> }

// A run's position, and the day that it first came out.
data Candidate { at: Int, day: Int }

// What an announcement shares with any that it grows into, apart from its words and links.
data Frame { kind: Kind, timing: Timing, above: Above }

fn Index.new(runs: [Entry]) -> Index {
  var index = Index { wholes: List.filled(runs.size, none), beginnings: Map() }
  var frames = Map<Frame, Int>()
  positions = List.filled_by(runs.size, at => at).filter(at => may_grow(runs[at].first()))
  for at in positions.sorted_by(at => merging.turn_of(runs[at].first())) {
    one = runs[at].first()
    frame = Frame { kind: one.kind, timing: Timing(one.particulars), above: one.above }
    next = frames.size
    var all = digests(one.phrasing, u64(frames.get_or_insert(frame, next)))
    index.wholes[at] = all.pop()
    for digest in all {
      index.beginnings.get_or_insert(digest, []).push(Candidate { at, day: order_of(one) })
    }
  }

  index
}

// It takes a day of issue to tell which of two came out later.
fn may_grow(one: Announcement) -> Bool {
  one.issued is not none and not one.particulars.days.has(:unknown)
}

// They're earliest first, and then by page name and line.
fn Index.continuing(self, at: Int) -> [Candidate] {
  @beginnings.get(@wholes[at] else return []) else return []
}

// A digest of the words and links before each stop, and last of them all.
fn digests(phrasing: Phrasing, seed: u64) -> List<u64> {
  var all = List<u64>(), done = Stop { words: 0, links: 0 }
  var words = mixed(0, seed.le_bytes()), links = words
  for stop in phrasing.stops + [phrasing.end()] {
    words = mixed(words, phrasing.words[done.words..stop.words])
    for link in phrasing.links[done.links..stop.links] { links = mixed(links, link) }
    all.push(mixed(words, links.le_bytes()))
    done = stop
  }

  all
}

// This is the step of the FNV-1a hash.
fn mixed(start: u64, bytes: [u8]) -> u64 {
  var digest = start
  for byte in bytes { digest = (digest ^ u64(byte)) *% 0x100_0000_01b3 }
  digest
}
