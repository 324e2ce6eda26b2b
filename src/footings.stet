// Decides which of the dates above an entry it belongs to, and which of those its text will show.
import ./contexts { Context }
import ./dates { Order }
import ./kinds { Verdict }
import ./passages { Passage, read_at }

pub data Footing {
  shown: Passage?,              // The date that it belongs to, and that its text will show.
  unshown: List<Passage> = [],  // The others that it belongs to.
  cited: List<Passage>,         // Those whose doubts are its own.
  // The event that it is by standing under one, in place of its own verdict.
  event: Verdict? = none,
  is_dateline_overruled: Bool = false,
}

pub spec fn Footing.belongs_to(self) -> [Passage] {
  if @shown is some(shown) { @unshown + [shown] } else { @unshown }
}

pub spec fn has_line(all: [Passage], text: Str) -> Bool {
  any passage in all { passage.line.text == text }
}

// `verdict` is what the entry and its dateline alone make of it.
pub fn footing_of(
  entry: [Passage],
  verdict: Verdict,
  dateline: Passage?,
  context: Context,
  order: Order?,
) -> Footing {
  require not entry.is_empty()
  claim if kinds.date_above(entry, context.setting) returns some(date)
      and entry[0].line.starts_with_date() returns false {
    has_line(result.belongs_to(), date)
  }

  claim if verdict.is_grounded(entry, dateline) {
    kinds.is_set_by((result.event else verdict).schedule, entry + result.cited)
  }

  claim if result.shown is some(shown) { result.cited.has(shown) }
  claim every passage in result.cited {
    passage == dateline or passage.anchor == context.setting.anchor
  }

  // The entry belongs to a dateline that says when it happens, and not when it was announced.
  is_in_diary = kinds.is_diary_day(context, dateline) and verdict.kind is not :standing
  day = if verdict.is_on_dateline or is_in_diary { dateline } else { none }
  var footing = if day is some(heading)
      and nearer_date(heading, entry[0], context, order) is some(nearer) {
    on_nearer_date(nearer, heading, entry, verdict, is_in_diary)
  } else if read_date_above(entry, dateline, context, order) is some(above) {
    under_date(above, day, dateline, kinds.event_under(above, entry, context.setting, verdict))
  } else {
    Footing { shown: day, cited: list_of(dateline) }
  }

  footing.unshown.extend(other_dates(entry, context, order))
  footing
}

// The footing of an entry whose dateline, `heading`, gives way to a nearer date.
fn on_nearer_date(
  nearer: Passage,
  heading: Passage,
  entry: [Passage],
  verdict: Verdict,
  is_in_diary: Bool,
) -> Footing {
  is_in_text = entry[0].line.starts_with_date()

  // The heading's year may be all that tells one year's day from the next's.
  gives_year = nearer.date(0) is none and heading.line.page_date() is not none
  Footing {
    shown: if is_in_text { none } else { nearer },
    unshown: list_if(gives_year, heading),
    cited: list_if(not is_in_diary, heading)
      + list_if(verdict.is_on_dateline or not is_in_text, nearer),
    event: if verdict.is_on_dateline { kinds.guessed_event(nearer, entry) } else { none },
    is_dateline_overruled: true,
  }
}

// The footing of an entry that belongs to the date `above`, which is only shown if it makes an
// event. `day` is the dateline, if the entry belongs to that too.
fn under_date(above: Passage, day: Passage?, dateline: Passage?, take event: Verdict?) -> Footing {
  if event is none {
    unshown = list_if(day?.line.text != above.line.text, above)
    return Footing { shown: day, unshown, cited: list_of(dateline) }
  }

  Footing {
    shown: above,
    // A diary's month may be all that tells one year's day from the next's.
    unshown: if day is some(month) and month.readings.is_empty() { [month] } else { [] },
    cited: list_of(dateline) + list_if(dateline?.line.text != above.line.text, above),
    event,
  }
}

// The date that begins an entry, or else a line above it, if that overrules the date heading.
fn nearer_date(heading: Passage, first: Passage, context: Context, order: Order?) -> Passage? {
  claim if result is some(nearer) and first.line.starts_with_date() returns false {
    context.setting.line == nearer.line.text
  }

  claim if result is some(nearer) { nearer.anchor == context.setting.anchor }

  text = try (first.line.opening_dates() else context.setting.line)
  nearer = read_at(first.block, text, context.setting.anchor, order)
  is_same_day = heading.readings.size == 1 and nearer.line.shares_day(heading.line)
  if is_same_day or heading.readings.is_empty() or nearer.readings.is_empty() {
    none
  } else {
    nearer
  }
}

// The date heading or the dated line that an entry belongs to, which may be its dateline.
fn read_date_above(
  entry: [Passage],
  dateline: Passage?,
  context: Context,
  order: Order?,
) -> Passage? {
  text = try kinds.date_above(entry, context.setting)
  if dateline?.line.text == text { return dateline }
  read_at(entry[0].block, text, context.setting.anchor, order)
}

// These make no event, but they do tell one announcement from another.
fn other_dates(entry: [Passage], context: Context, order: Order?) -> List<Passage> {
  var texts = copy context.dated_titles
  if context.setting.day is some(day) { texts.push(day) }
  if texts.is_empty() or not kinds.takes_date_above(entry, context.setting) { return [] }
  texts.map(text => read_at(entry[0].block, text, context.setting.anchor, order))
}

fn list_of(date: Passage?) -> List<Passage> {
  if date is some(one) { [one] } else { [] }
}

fn list_if(is_wanted: Bool, date: Passage) -> List<Passage> {
  if is_wanted { [date] } else { [] }
}
