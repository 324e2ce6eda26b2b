// Turns the blocks that were cut out of a page into an announcement: one appearance of an entry.
import time { Date }
import ./blocks { Block }
import ./contexts { Context }
import ./dates { Order }
import ./doubts { Doubt }
import ./footings { Footing, footing_of, has_line }
import ./headings { heads_news }
import ./kinds { Kind, Verdict }
import ./likeness { Day, Particulars, has_dates, particulars_of, stands_for }
import ./lines
import ./page_facts { PageFacts }
import ./passages { Passage, is_read_in, read_at }
import ./sentences { Phrasing }
import ./titles { title_of }
import ./wording { is_generic }
import ./years { PageDate }

// The words of the heading and the date over an announcement, if they're part of what it says.
pub data Above { section: Text?, date: Text? }

pub type Announcement {
  pub readonly blocks: List<Block>,
  pub readonly kind: Kind,
  pub readonly title: Text,
  pub readonly has_heading: Bool,  // The first block is the title, and nothing more.
  pub readonly is_list_item: Bool,  // It was cut out of a list, whose numbers it doesn't show.
  pub readonly is_titled_from_above: Bool,  // It's a sermon, and its title is no part of its words.
  pub readonly section: Text?,
  pub readonly dateline: Text?,  // Kept if it says when this happens, or has no year.
  pub readonly published: PageDate?,
  // The day of its issue or its dateline, a monthly issue's first, or a year's last.
  pub readonly issued: Date?,
  pub readonly particulars: Particulars,
  pub readonly phrasing: Phrasing,  // This and `above` are the parts of its particulars' wording.
  pub readonly above: Above,
  pub readonly doubts: List<Doubt>,
  pub readonly text: ProofOnly<List<Passage>>,  // Its blocks, as they were read.
  pub readonly belongs_to: ProofOnly<List<Passage>>,  // The dates above it that are its own.
  pub readonly cited: ProofOnly<List<Passage>>,  // The dates above it that the import may show.
}
  claim @text.size == @blocks.size
  claim every at, passage in @text { passage.block == @blocks[at] }

  // What two announcements are compared by has every date and time in their text, and every date
  // that they belong to.
  claim every passage in @text + @belongs_to { has_dates(@particulars.days, passage.line) }
  claim every passage in @text {
    every mention in passage.line.times { @particulars.times.has(mention.time) }
  }

  // Each day that it gives an event, or is said to mention, was read in its text or above it. So
  // the rule for missing years holds for that day, and any guess about it is among the doubts.
  claim kinds.is_set_by(@particulars.schedule, @text + @cited)
  claim are_read_in(@text + @cited, @particulars.days)
  claim has_doubts_of(@doubts, @text) and has_doubts_of(@doubts, @cited)

// Sets the year that tells the day at `index` from others, if that's a date with no year.
pub fn Announcement.set_unknown_year(edit self, index: Int, year: Int) {
  claim @blocks == old @blocks

  if @particulars.days[index] is :next_after_issue(_, month, day) {
    @particulars.days[index] = :next_after_issue(year, month, day)
  }
}

spec fn are_read_in(all: [Passage], days: [Day]) -> Bool {
  every day in days {
    if day is :known(date) { is_read_in(all, date) }
  }
}

pub fn announce(content: [Block], place: Context, order: Order?) -> Announcement {
  require not content.is_empty()
  claim result.blocks == content

  // It belongs to the date that it stands under, unless it begins with one of its own.
  claim if kinds.date_above(result.text, place.setting) returns some(date)
      and result.text[0].line.starts_with_date() returns false {
    has_line(result.belongs_to, date)
  }

  // On a page that holds sermons, nothing outside a diary is an event.
  claim if place.page.genre is not :ordinary and not place.setting.is_diary {
    result.kind is not :event
  }

  // A page's only sermon is a notice, published on its day.
  claim if place.page.genre is :one_sermon(sermon) {
    result.kind is :notice and if sermon.day is some(day) { result.published == :day(day) }
  }

  // Its years are filled in by the date of its place, unless it's a story that dates itself.
  claim every passage in result.cited { passage.anchor == place.setting.anchor }
  claim every passage in result.text {
    passage.anchor == place.setting.anchor
      or (passage.anchor == result.published
        and result.published is some(:day(day))
        and is_written_in(result.text, day))
  }

  (context, issue_doubts) = dated_by_issue(content[0], place, order)
  dateline = dateline_of(content[0], context, order)
  var (published, issued) = publication(context, dateline)
  issue_day = if published is some(:day(_)) { issued } else { none }
  (entry, own_verdict, posted) = read_entry(content, context, dateline, issue_day, order)
  if posted is some(day) {
    published = :day(day)
    issued = day
  }

  footing = footing_of(entry, own_verdict, dateline, context, order)
  verdict = kinds.settle(own_verdict, footing.event, entry, context)
  prove kinds.is_set_by(verdict.schedule, entry + footing.cited)
  section = section_of(content[0], context, order)
  var cited = copy footing.cited
  if section is some(heading) and heading.readings.any(each => each.date() is not none) {
    cited.push(heading)
  }

  // A year alone doesn't say which day is meant by "5 May" or "next month".
  read_on = if published is some(:year(_)) { none } else { issued }
  title = title_of(entry, context)
  var doubts = issue_doubts
  add_doubts(edit doubts, cited)
  add_doubts(edit doubts, entry)
  doubts.extend(verdict.doubts + title.doubts)
  prove has_doubts_of(doubts, cited) and has_doubts_of(doubts, entry)
  Announcement {
    blocks: content,
    text: proof_only(entry),
    belongs_to: proof_only(footing.belongs_to()),
    cited: proof_only(cited),
    kind: verdict.kind,
    title: title.text,
    has_heading: title.is_heading,
    is_list_item: context.is_list_item,
    is_titled_from_above: title.is_from_above,
    section: context.section,
    dateline: footing.shown?.line.text else dateline_without_year(dateline, footing),
    published,
    issued,
    particulars: particulars_of(entry, context, section, footing, verdict.schedule, read_on),
    phrasing: sentences.phrasing_of(entry),
    above: Above {
      section: section.map(heading => wording.normalized(heading.line)),
      date: footing.shown.map(date => wording.normalized(date.line)),
    },
    doubts,
  }
}

// Reads and classifies an entry's blocks. Also returns the day that it says it was posted.
fn read_entry(
  content: [Block],
  context: Context,
  dateline: Passage?,
  issue_day: Date?,
  order: Order?,
) -> (List<Passage>, Verdict, Date?) {
  require not content.is_empty()
  claim result.0.size == content.size
  claim every at, passage in result.0 { passage.block == content[at] }
  claim result.1.is_grounded(result.0, dateline)
  claim every passage in result.0 {
    passage.anchor == if result.2 is some(posted) { :day(posted) } else { context.setting.anchor }
  }

  claim if result.2 is some(posted) { is_written_in(result.0, posted) }
  claim if context.page.genre is :one_sermon(_) { result.1.is_plain_notice() and result.2 is none }

  entry = content.map(block => passages.read(block, context.setting.anchor, order))
  verdict = kinds.classify(entry, context, dateline, issue_day)
  posted = verdict.posted else return (entry, verdict, none)

  // A story that dates itself may be years older than its page.
  story = content.map(block => passages.read(block, :day(posted), order))
  prove is_written_in(entry, posted)
  prove every at, passage in entry { story[at].line == passage.line }
  story_verdict = kinds.classify(story, context, dateline, issue_day)
  (story, story_verdict, posted)
}

spec fn is_written_in(all: [Passage], day: Date) -> Bool {
  any passage in all {
    any mention in passage.line.dates { stands_for(:known(day), mention.written) }
  }
}

spec fn has_doubts_of(doubts: [Doubt], all: [Passage]) -> Bool {
  every passage in all {
    every doubt in passage.doubts { doubts.has(doubt) }
  }
}

fn add_doubts(edit doubts: List<Doubt>, all: [Passage]) {
  claim has_doubts_of(doubts, all)
  claim every doubt in old doubts { doubts.has(doubt) }

  doubts.extend(all.flat_map(passage => passage.doubts))
}

// To a diary, the date of its sheet or its week is the date of the page.
fn dated_by_issue(first: Block, context: Context, order: Order?) -> (Context, List<Doubt>) {
  claim result.0.setting == context.setting

  issue = context.setting.issue else return (context, [])
  above = read_at(first, issue.text, issue.anchor, order)
  if above.line.restates(context.page.issue_date()) { return (context, []) }
  page = PageFacts { ..context.page, date: page_date_of(above), is_dated_by_stamp: false }
  (Context { ..context, page }, above.doubts)
}

fn page_date_of(dateline: Passage) -> PageDate? {
  if dateline.readings.is_empty() { return dateline.line.page_date() }
  dateline.date(0).map(date => PageDate.day(date))
}

// The dateline above an entry's first block, unless it adds nothing to the date of the issue.
fn dateline_of(first: Block, context: Context, order: Order?) -> Passage? {
  claim if result is some(above) { above.anchor == context.setting.anchor }

  above = read_at(first, try context.setting.dateline?.text, context.setting.anchor, order)
  adds_nothing = above.line.restates(context.page.date)
    and not context.page.is_dated_by_stamp
    and not kinds.is_diary_day(context, above)
    and not lines.parse(first.text(), order).starts_with_time()
  if adds_nothing { none } else { above }
}

// A dateline whose year isn't known can't be `published`, so it's kept in the text.
fn dateline_without_year(dateline: Passage?, footing: Footing) -> Text? {
  above = try dateline
  lacks_year = above.readings.any(each => each.date() is none)
  if lacks_year and not footing.is_dateline_overruled { above.line.text } else { none }
}

// When an entry in this place was published, and the day of its issue. A page's last change isn't
// an issue, since what's on the page may be much older.
fn publication(context: Context, dateline: Passage?) -> (PageDate?, Date?) {
  if context.page.only_sermon()?.day is some(day) { return (:day(day), day) }
  is_in_dated_diary =
    context.setting.is_in_news_diary and context.page.issue_date() is some(:day(_))
  is_from_dateline = dateline is not none
    and context.page.genre is not :one_sermon(_)
    and not is_in_dated_diary
    and not kinds.is_diary_day(context, dateline)
  published = if is_from_dateline and dateline is some(above) {
    page_date_of(above)
  } else {
    context.page.date
  }

  // A year is vague enough to count under any dateline, even one that didn't give it.
  has_other_date = if published is some(:year(_)) {
    context.setting.dateline is not none
  } else {
    is_from_dateline
  }

  is_last_change = context.page.is_dated_by_stamp and not has_other_date
  (published, if is_last_change { none } else { published?.day_of_issue() })
}

// A heading such as "Christmas Day" is part of what each entry under it says.
fn section_of(first: Block, context: Context, order: Order?) -> Passage? {
  claim if result is some(heading) { heading.anchor == context.setting.anchor }

  if context.is_section_of_page { return none }
  heading = read_at(first, try context.section, context.setting.anchor, order)
  if is_generic(heading.line) or heads_news(heading.line) { none } else { heading }
}
