// Decides whether an entry is a notice, an event or standing information, and when an event is.
import time { Date, TimeOfDay }
import ./contexts { Context, LoneWord, Setting }
import ./dates
import ./doubts { Doubt, Topic }
import ./headings { is_day_after, names_issue, names_news_or_diary }
import ./lines { Line }
import ./page_facts { Sermon }
import ./passages { Passage, is_read_in }
import ./stamps { stamp_before, stamp_of }
import ./times { TimeMention }
import ./tokens
import ./wording

pub type Kind = notice | event | standing

// An event has no date if its year couldn't be filled in.
pub data Schedule {
  date: Date? = none,
  end_date: Date? = none,
  time: TimeOfDay? = none,
  end_time: TimeOfDay? = none,
}

pub data Verdict {
  kind: Kind,
  schedule: Schedule? = none,
  doubts: List<Doubt> = [],
  is_on_dateline: Bool = false,  // It's an event on the day of the dateline above it.
  posted: Date? = none,          // The entry says when it was posted.
}

// Whether an event's days were read in these passages.
pub spec fn is_set_by(schedule: Schedule?, passages: [Passage]) -> Bool {
  is_read_in(passages, schedule?.date) and is_read_in(passages, schedule?.end_date)
}

pub spec fn is_set_by_one(schedule: Schedule?, passage: Passage) -> Bool {
  passage.has_read(schedule?.date) and passage.has_read(schedule?.end_date)
}

// Whether a verdict's days are those of the entry or, if it says so, those of its dateline.
pub spec fn Verdict.is_grounded(self, entry: [Passage], dateline: Passage?) -> Bool {
  if @is_on_dateline {
    dateline is some(above) and is_set_by_one(@schedule, above)
  } else {
    is_set_by(@schedule, entry)
  }
}

pub spec fn Verdict.is_plain_notice(self) -> Bool {
  @kind is :notice and @schedule is none and @posted is none
}

// One of the dates of one of an entry's passages.
data Spot { passage: Int, index: Int }

// `dateline` is the line above the entry, read as a passage, and `issued` is the day of the issue
// that the entry is in, if it's in one.
pub fn classify(entry: [Passage], context: Context, dateline: Passage?, issued: Date?) -> Verdict {
  require not entry.is_empty()
  claim result.is_grounded(entry, dateline)
  claim is_read_in(entry, result.posted)
  claim if context.page.genre is :one_sermon(_) { result.is_plain_notice() }

  if context.page.genre is :one_sermon(sermon) { return classify_sermon(entry, sermon) }
  if context.page.kind is :single { return classify_page(entry, context) }
  var spots = possible_days(entry), posted = posting_stamp(entry)
  var guesses = List<Doubt>()
  if posted is none
      and issued is none
      and not is_date_enough(entry, context)
      and opening_date(entry) is some(date)
      and is_posting_date(entry, spots, date, context) {
    posted = date
    guesses.push(doubt(:posting_date, entry[spots.remove(0).passage], "{date}"))
  }

  var verdict = if spots.is_empty() {
    classify_undated(entry, context, dateline)
  } else {
    classify_dated(entry, spots, context, posted else issued)
  }

  verdict.posted = posted
  verdict.doubts.append(guesses)
  verdict
}

// Whether an entry's date makes it an event, whatever else it says.
fn is_date_enough(entry: [Passage], context: Context) -> Bool {
  context.page.kind is :diary
    or (context.setting.is_diary and entry.any(passage => passage.line.starts_with_date()))
}

pub fn has_time(entry: [Passage]) -> Bool {
  entry.any(passage => not passage.line.times.is_empty())
}

fn recurs(entry: [Passage]) -> Bool { entry.any(passage => wording.recurs(passage.line)) }
fn looks_back(entry: [Passage]) -> Bool { entry.any(passage => wording.looks_back(passage.line)) }

// "Monthly service at 10am" is one occasion if it stands under a date, and "every Friday" isn't.
pub fn is_regular(entry: [Passage], context: Context) -> Bool {
  recurs(entry) and not (may_be_occasion(entry, context.setting) and is_under_date(entry, context))
}

fn may_be_occasion(entry: [Passage], setting: Setting) -> Bool {
  not setting.is_news
    and has_time(entry)
    and not entry.any(passage => wording.names_weekday(passage.line))
}

// Whether a date stands over an entry's time, even one that was cut into the entry itself.
fn is_under_date(entry: [Passage], context: Context) -> Bool {
  setting = context.setting
  if setting.date() is not none or setting.day is not none { return true }
  if lone_word_above(entry, setting) is not none { return true }
  untimed = entry[..entry.find_where(passage => not passage.line.times.is_empty()) else 0]
  if untimed.any(passage => passage.line.starts_with_date()) { return true }

  // A diary's day may be the date of its page too.
  own_day = if setting.heading == :issue { context.setting.dateline?.text } else { none }
  ([context.section, own_day].filter_map(text => text) + context.dated_titles)
    .map(text => lines.parse(text, none))
    .any(line => not line.dates.is_empty() and not names_issue(line))
}

pub fn has_relative_day(entry: [Passage], context: Context) -> Bool {
  is_recurring = is_regular(entry, context)
  entry.any(passage => wording.has_relative_day(passage.line, is_recurring))
}

fn doubt(topic: Topic, passage: Passage, outcome: Str) -> Doubt {
  Doubt { topic, place: passage.block.place(), text: passage.line.text, outcome }
}

// The dates on which an event could start.
fn possible_days(entry: [Passage]) -> List<Spot> {
  var spots = List<Spot>()
  for at, passage in entry {
    line = passage.line
    if stamp_of(line) is not none { continue }
    for index, date in line.dates {
      is_end = index > 0 and starts_range(passage, index - 1)
      is_history = date.written.year is not none and not lines.is_web_age(date.written.year)
      is_stamp = stamp_before(line, date) is not none
      if not (is_end or is_history or is_stamp or wording.is_deadline(line, date.first)) {
        spots.push(Spot { passage: at, index })
      }
    }
  }

  spots
}

fn posting_stamp(entry: [Passage]) -> Date? {
  claim is_read_in(entry, result)

  stamp = try entry.first_where(passage => {
    line = passage.line
    line.dates.first() is some(date) and (stamp_of(line) else stamp_before(line, date)) == :posted
  })

  stamp.date(0)
}

// A full date that opens the entry, or stands alone under its title, with no time after it.
pub fn opening_date(entry: [Passage]) -> Date? {
  claim is_read_in(entry, result)

  passage = try entry.first_items(2).first_where(each => not each.readings.is_empty())
  line = passage.line
  opens =
    line.starts_with_date() and (passage.block == entry[0].block or headings.is_dateline(line))
  if opens and line.dates[0].written.year is not none and time_after(line, 0) is none {
    passage.date(0)
  } else {
    none
  }
}

// An entry's opening date is when it was posted, unless it looks like the day of an event.
fn is_posting_date(entry: [Passage], spots: [Spot], date: Date, context: Context) -> Bool {
  if spots.is_empty() { return false }
  announces_later_day =
    spots[1..].any(spot => entry[spot.passage].date(spot.index) is not some(other) or other > date)
  announces_later_day
    or not has_time(entry)
    or is_regular(entry, context)
    or looks_back(entry)
    or has_relative_day(entry, context)
}

// A page's only sermon is a notice, whatever it says.
fn classify_sermon(entry: [Passage], sermon: Sermon) -> Verdict {
  claim result.kind is :notice and result.schedule is none
  claim not result.is_on_dateline and result.posted is none

  var doubts = List<Doubt>()
  if sermon.line is some(text) and sermon.day is some(day) {
    doubts.push(Doubt {
      topic: :posting_date,
      place: entry[0].block.place(),
      text,
      outcome: "{day}",
    })
  }

  if possible_days(entry).first_where(spot => entry[spot.passage].line.text != sermon.line)
      is some(spot) {
    doubts.push(doubt(:kind, entry[spot.passage], "a notice, though it has a date"))
  } else if has_time(entry) {
    doubts.push(doubt(:kind, entry[0], "a notice, though it has a time"))
  }

  Verdict { kind: :notice, doubts }
}

const top_of_page = 4  // A page about one event says when it is in this many blocks.

fn classify_page(entry: [Passage], context: Context) -> Verdict {
  claim is_set_by(result.schedule, entry) and not result.is_on_dateline and result.posted is none

  top = entry.first_items(top_of_page)
  spots = possible_days(top)
  if not spots.is_empty()
      and has_time(top)
      and not is_regular(top, context)
      and not looks_back(top) {
    var verdict = event_on(top, spots)
    verdict.doubts.push(doubt(:kind, entry[0], "the whole page is one event"))
    return verdict
  }

  stale =
    possible_days(entry).first_items(1).map(spot => doubt(:stale_date, entry[spot.passage], ""))
  Verdict { kind: :standing, doubts: stale }
}

fn classify_dated(entry: [Passage], spots: [Spot], context: Context, announced: Date?) -> Verdict {
  claim is_set_by(result.schedule, entry) and not result.is_on_dateline

  var event = event_on(entry, spots)
  if is_date_enough(entry, context) { return event }
  is_ahead = event.schedule?.date is some(date) and announced is some(day) and date > day
  is_gathering = has_time(entry) or entry.any(passage => wording.names_gathering(passage.line))
  if not is_gathering or (looks_back(entry) and not is_ahead) {
    return Verdict {
      kind: :notice,
      doubts: [doubt(:kind, entry[spots[0].passage], "a notice, though it has a date")],
    }
  }

  if not has_time(entry) {
    event.doubts.push(doubt(:kind, entry[0], "an event, though it has no time"))
  }

  event
}

// Whether a dateline says when things happen, and not when they were announced.
pub fn is_diary_day(context: Context, dateline: Passage?) -> Bool {
  if context.page.kind is :diary { return true }
  above = dateline else return false
  if context.setting.dateline?.is_of_week == true { return false }
  if above.readings.size != 1
      or names_news_or_diary(above.line)
      or stamp_of(above.line) is not none {
    return false
  }

  section = lines.parse(context.section else "", none)
  wording.names_diary_or_week(section)
    or (context.setting.is_in_news_diary and not above.line.has_word(word => word == "week"))
    or is_day_after(above.line, context.page.issue_date(), context.setting.anchor)
}

fn classify_undated(entry: [Passage], context: Context, dateline: Passage?) -> Verdict {
  claim result.is_grounded(entry, dateline)

  is_relative = has_relative_day(entry, context)
  is_standing = is_regular(entry, context) and not is_relative
  if dateline is some(above) and not above.readings.is_empty() and stamp_of(above.line) is none {
    is_listed = if is_diary_day(context, dateline) {
      not (is_standing and entry[0].block.looks_like_heading())
    } else {
      entry[0].line.starts_with_time() and not is_standing and not is_relative
    }

    is_under_issue = context.setting.dateline?.is_of_issue == true
    is_likely =
      has_time(entry) and not (is_under_issue or is_standing or looks_back(entry) or is_relative)
    if is_listed or is_likely {
      var verdict = with_time(days_from(above, 0), entry, none)
      verdict.is_on_dateline = true
      if not is_listed or above.readings.size > 1 {
        verdict.doubts.push(doubt(:event_day, entry[0], above.line.text))
      }

      return verdict
    }
  }

  if is_standing {
    return Verdict { kind: :standing, doubts: [doubt(:kind, entry[0], "standing, as it recurs")] }
  }

  if context.page.kind is :mixed
      and dateline is none
      and context.setting.issue is none
      and posting_stamp(entry) is none
      and opening_date(entry) is none {
    return Verdict {
      kind: :standing,
      doubts: [doubt(:kind, entry[0], "standing, as it has no date")],
    }
  }

  if not has_time(entry) { return Verdict { kind: :notice } }
  Verdict { kind: :notice, doubts: [doubt(:kind, entry[0], "a notice, though it has a time")] }
}

// The text of the date above an entry, if the entry belongs to that date.
pub fn date_above(entry: [Passage], setting: Setting) -> Text? {
  claim result is none or result == setting.date()

  // It does if it names no date and isn't regular. In news, it also needs a time.
  claim if entry.all(passage => passage.line.dates.is_empty() and stamp_of(passage.line) is none)
      and not recurs(entry)
      and (not setting.is_news or entry.any(passage => not passage.line.times.is_empty())) {
    result == setting.date()
  }

  // Outside news, a time and no weekday are enough, however often it's said to come.
  claim if entry.all(passage => passage.line.dates.is_empty() and stamp_of(passage.line) is none)
      and not setting.is_news
      and entry.any(passage => not passage.line.times.is_empty())
      and not entry.any(passage => wording.names_weekday(passage.line)) {
    result == setting.date()
  }

  if takes_date_above(entry, setting) { setting.date() } else { none }
}

// Whether an entry belongs to whatever dates stand above it.
pub inline fn takes_date_above(entry: [Passage], setting: Setting) -> Bool {
  is_dated =
    not possible_days(entry).is_empty() or entry.any(passage => stamp_of(passage.line) is not none)

  // News repeats a reminder each week until its deadline.
  is_weekly_news = setting.is_news
    and (not has_time(entry) or entry.any(passage => not passage.readings.is_empty()))
  not (is_dated or is_weekly_news or (recurs(entry) and not may_be_occasion(entry, setting)))
}

// The weekday or the month above an entry, if the entry belongs to it. That takes a time. Of
// what's regular, only what's monthly can be one month's.
pub fn lone_word_above(entry: [Passage], setting: Setting) -> LoneWord? {
  word = try setting.lone_word
  is_once = not recurs(entry) or entry.any(passage => wording.is_monthly(passage.line))
  if is_once and has_time(entry) and takes_date_above(entry, setting) { word } else { none }
}

// The event that an entry is by belonging to the date `above`, unless `verdict` has it as one.
// The date of an issue does give way, as "Week beginning 6 October" is no one day of a diary.
pub fn event_under(
  above: Passage,
  entry: [Passage],
  setting: Setting,
  verdict: Verdict,
) -> Verdict? {
  claim if result is some(event) { is_set_by_one(event.schedule, above) }

  weekday = (try above.line.dates.first()).written.weekday else above.date(0)?.weekday()
  if (verdict.kind is :event and setting.heading != :issue)
      or setting.is_news
      or setting.is_in_doubt()
      or not has_time(entry)
      or entry.any(passage => wording.names_other_day(passage.line, weekday)) {
    return none
  }

  guessed_event(above, entry)
}

// An event on a date that stands above it, which may not have been meant for it.
pub fn guessed_event(above: Passage, entry: [Passage]) -> Verdict {
  claim is_set_by_one(result.schedule, above)

  var event = with_time(days_from(above, 0), entry, none)
  event.doubts.push(doubt(:event_day, entry[0], above.line.text))
  event
}

// Chooses between an entry's own verdict and the event that a date above it may make of it. No date
// makes one of a page's only sermon.
pub fn settle(
  take own: Verdict,
  take event: Verdict?,
  entry: [Passage],
  context: Context,
) -> Verdict {
  claim if context.page.genre is :sermons and not context.setting.is_diary {
    result.kind is not :event
  }

  claim if context.page.genre is :one_sermon(_) { result.kind == (old own).kind }
  claim result.schedule is none
    or result.schedule
      == if context.page.genre is :one_sermon(_) {
        (old own).schedule
      } else {
        (old event else old own).schedule
      }

  var verdict = match context.page.genre {
    :ordinary => event else own
    :sermons => among_sermons(event else own, entry, context.setting)
    :one_sermon(_) => own
  }

  if sunday_doubt(verdict, entry, context.setting) is some(found) { verdict.doubts.push(found) }
  verdict
}

// Doubts an event's day if that may be a week's date, unless it's doubted already.
fn sunday_doubt(verdict: Verdict, entry: [Passage], setting: Setting) -> Doubt? {
  sunday = try setting.doubtful_sunday
  if verdict.kind is not :event or verdict.doubts.any(each => each.topic is :event_day) {
    return none
  }

  Doubt { ..doubt(:event_day, entry[0], sunday), is_minor: true }
}

// A sermon may give a time or name a gathering, but on its page only a diary has events.
fn among_sermons(take verdict: Verdict, entry: [Passage], setting: Setting) -> Verdict {
  if verdict.kind is not :event or setting.is_diary { return verdict }
  var doubts = verdict.doubts.filter(each => each.topic is :posting_date)
  doubts.push(doubt(:kind, entry[0], "a notice, as its page holds sermons"))
  Verdict { kind: :notice, doubts, posted: verdict.posted }
}

// The event is on the first day that has a time beside it, or else on the first day.
fn event_on(entry: [Passage], spots: [Spot]) -> Verdict {
  claim is_set_by(result.schedule, entry) and not result.is_on_dateline and result.posted is none

  spot = spots.first_where(each => time_beside(entry[each.passage].line, each.index) is not none)
    else spots[0]
  passage = entry[spot.passage]
  var verdict = with_time(days_from(passage, spot.index), entry, spot)
  chosen = passage.line.dates[spot.index].written
  if spots.any(other => entry[other.passage].line.dates[other.index].written != chosen) {
    verdict.doubts.push(doubt(:event_day, passage, passage.excerpt(spot.index)))
  }

  verdict
}

// The day of one of a passage's dates, and the last day if that date starts a range.
fn days_from(passage: Passage, index: Int) -> Schedule {
  claim passage.has_read(result.date) and passage.has_read(result.end_date)

  // No event ends before it begins.
  claim if result.date is some(first) and result.end_date is some(last) { first <= last }

  Schedule {
    date: passage.date(index),
    end_date: if starts_range(passage, index) { passage.date(index + 1) } else { none },
  }
}

// Whether something lasts from one of a passage's dates to the next.
fn starts_range(passage: Passage, index: Int) -> Bool {
  claim if result and passage.date(index) is some(first) and passage.date(index + 1) is some(last) {
    first <= last
  }

  line = passage.line
  (start, end) = (line.dates[index], line.dates.get(index + 1) else return false)
  is_backward =
    passage.date(index) is some(first) and passage.date(index + 1) is some(last) and last < first
  dates.is_range(line.tokens, start, end)
    and not is_backward
    and not wording.is_move(line, start.first)
}

// Makes an event that starts at the time beside its day, or else at the entry's first time.
fn with_time(schedule: Schedule, entry: [Passage], day: Spot?) -> Verdict {
  claim result.schedule?.date == schedule.date and result.schedule?.end_date == schedule.end_date
  claim not result.is_on_dateline and result.posted is none

  var passage = entry.find_where(each => not each.line.times.is_empty())
    else return Verdict { kind: :event, schedule }
  var index = 0
  if day is some(spot) and time_beside(entry[spot.passage].line, spot.index) is some(beside) {
    passage = spot.passage
    index = beside
  }

  line = entry[passage].line
  start = line.times[index]
  end_time = if line.times.get(index + 1) is some(end) and is_span(line, start, end) {
    end.time
  } else {
    none
  }

  has_others = entry.any(
    each => each.line.times.any(other => other.time != start.time and end_time != other.time)
  )

  // A guess at am or pm has a row already.
  may_be_no_time =
    start.may_be_no_time and not entry.any(each => each.line.times.any(other => other.is_guessed))
  Verdict {
    kind: :event,
    schedule: Schedule { ..schedule, time: start.time, end_time },
    doubts: if has_others or may_be_no_time or is_doubtful_start(line, start) {
      [doubt(:event_time, entry[passage], passages.clock_text(start.time))]
    } else {
      []
    },
  }
}

// Whether a time may be an end, or follow one that wasn't read, as in "until 4pm" and "7 for
// 7.30pm". Midnight may be at either end of its day.
fn is_doubtful_start(line: Line, start: TimeMention) -> Bool {
  if start.time.hour == 0 { return true }
  before = line.tokens.get(start.first - 1) else return false
  follows_number = line.tokens.get(start.first - 2) is some(number)
    and number.kind is :number
    and number.text.size <= 2
    and tokens.text_at(line.tokens, start.first - 3) != ":"  // That's a verse.
    and line.other_words().has(number)
  before.text is "until" | "till" | "to" | "past" | "by" | "before"
    or (follows_number and before.text is "for" | "," | "." | "/")
}

fn is_span(line: Line, start: TimeMention, end: TimeMention) -> Bool {
  between = line.tokens.slice(start.after, end.first) else return false
  words = between.filter(token => token.text != ".")
  words.size == 1 and tokens.is_range_word(words[0].text)
}

// The first time after a line's date, and before its next date.
fn time_after(line: Line, index: Int) -> Int? {
  limit = line.dates.get(index + 1)?.first else line.tokens.size
  at = line.times.partition_point(each => each.first < line.dates[index].after)
  if line.times.get(at) is some(next) and next.first < limit { at } else { none }
}

fn time_beside(line: Line, index: Int) -> Int? {
  is_before = index == 0 and line.times.first() is some(first) and first.first < line.dates[0].first
  time_after(line, index) else if is_before { 0 } else { none }
}
