// Decides where each entry of a page begins, and which date it stands under.
import ./blocks { Block, Omission }
import ./dates { Order }
import ./labels { OpenLabels }
import ./layout { Item, bold_rank, is_title, items_of, plain_rank }
import ./lines { Line }
import ./outline { Setting }
import ./own_dates
import ./page_facts { PageFacts }
import ./sections { Part }
import ./years { PageDate }

// The date of the sheet or the week that a diary is in, and what its year is read by.
pub data Issue { text: Text, anchor: PageDate? }

// Where on its page an entry stands.
pub data Context {
  page: PageFacts,
  anchor: PageDate? = none,  // The last dateline that stated its year, or else the page's date.
  dateline: Text? = none,
  // It's a sermon's heading too, as "Advent Sunday, 1 December" is.
  has_titled_dateline: Bool = false,
  is_under_issue: Bool = false,  // The dateline is a week's or an issue's, and not one day's.
  is_under_week: Bool = false,   // It's known to be the date of the sheet or the week itself.
  section: Text? = none,         // A heading over several entries.
  // Any higher headings that name a day or a year, or such a <title> of a page that isn't cut.
  dated_titles: List<Text> = [],
  // It's the page's heading over its stories, and no part of them.
  is_section_of_page: Bool = false,
  issue: Issue? = none,  // Only in a diary, whose `dateline` is always one of its own.
  // The day of a diary that it's under, if that may be a week's date.
  doubtful_sunday: Text? = none,
  is_list_item: Bool = false,      // It was cut out of a list, as a weekly notice may be.
  keeps_dated_line: Bool = false,  // Its titles don't end the day of a diary's dated line.
  setting: Setting = Setting {},
}

pub type Use = furniture | omitted(Omission) | starts_entry(Context) | continues_entry

// How the entry that's being read began.
type Opening =
  | title(Int)  // With a heading of this rank.
  | story       // With a date, and it runs on for as many paragraphs as there are.
  | paragraph

type Cutter {
  context: Context,
  is_weekly: Bool,  // All of the page's datelines are Sundays.
  opening: Opening? = none,
  first: Int = 0,         // The item that began the entry.
  dateline: Int? = none,  // The item that was the last dateline.
  labels: OpenLabels = OpenLabels(),
  part: Part = Part {},
  dated_line: Int? = none,  // The item in a diary that began an entry, while its day is in force.
  before_diary: Bookmark? = none,
}

data Bookmark { context: Context, dateline: Int? }

// Returns a use for each block of a page's content. `sheet_date` is the block that dates a sheet.
pub fn cut(content: [Block], page: PageFacts, order: Order?, sheet_date: Int? = none) -> List<Use> {
  var items = items_of(content, order)
  if sheet_date is some(at) {
    items[at].is_dateline = true
    items[at].is_sheet_date = true
  }

  if page.kind is :news and page.genre is :ordinary {
    own_dates.mark_sheet_head(edit items, page.issue_date())
  }

  parts = sections.parts(items, page)
  for at, part in parts { items[at].is_dateline = part.is_dateline }
  datelines = items.filter(item => item.is_dateline and not item.line.dates.is_empty())
  is_weekly = datelines.all(item => item.line.page_date() is some(:day(day)) and day.weekday() == 7)
  context = Context { page, anchor: page.anchor() }
  var cutter = Cutter { context, is_weekly }, uses = List<Use>()
  for at, part in parts {
    cutter.enter(items, at, part)
    cutter.follow_dated_line(items[at], at)
    uses.push(cutter.use_of(items, at))
    if edit uses[at] is :starts_entry(entry) {
      if part.is_diary and is_dated_line(items[at]) { cutter.dated_line = at }
      entry.keeps_dated_line = cutter.dated_line is not none
      entry.doubtful_sunday = cutter.doubtful_sunday(items, at)
      entry.section = cutter.labels.section
      entry.is_section_of_page = cutter.labels.is_section_of_page()
      entry.dated_titles = cutter.labels.dated_titles(items, page, order)
      entry.is_list_item = cutter.opens_with_own_item(items[at])
    }
  }

  for at, setting in outline.settings(items, uses, parts, page) {
    if edit uses[at] is :starts_entry(entry) { entry.setting = setting }
  }

  uses
}

// Sets the dateline above a diary aside, for as long as the diary lasts.
fn Cutter.enter(edit self, items: [Item], at: Int, part: Part) {
  // A heading that opened the page and its diary isn't that of the news after it.
  if part.resumes_news and @part.diary?.first == 0 { @labels.demote_page_label() }
  if replace(edit @part, part).diary == part.diary { return }
  @context.issue = none
  if @before_diary.take() is some(before) {
    if part.resumes_news {
      @context = before.context
      @dateline = before.dateline
    }

    // A title ends a section by itself, but a dateline doesn't.
    if items[at].is_dateline and part.diary is none { @labels.end_at_dateline(items, at) }
  }

  diary = part.diary else return
  @before_diary = Bookmark { context: @context, dateline: @dateline }
  @context.dateline = none
  @context.is_under_issue = false
  @dateline = none
  if diary.issue is some(issue) {
    @context.issue = Issue { text: items[issue].line.text, anchor: @context.anchor }
    @context.anchor = items[issue].line.page_date() else @context.anchor
  }
}

fn is_dated_line(item: Item) -> Bool {
  item.line.starts_with_date() and not layout.is_date_heading(item)
}

// Ends the day of a diary's dated line, and with it the entry of any title that's on that day.
fn Cutter.follow_dated_line(edit self, item: Item, at: Int) {
  dated = @dated_line else return
  is_in_title = @opening is some(:title(_)) and @first > dated
  if is_in_title and @is_after_title(at) { return }
  is_other_day =
    item.is_dateline or item.line.starts_with_day() or item.line.lone_month() is not none
  if is_in_title and is_other_day { @opening = none }
  if is_other_day or item.block.gap is :rule or item.line.is_decoration() or not @part.is_diary {
    @dated_line = none
  }
}

// Whether a title may be on the day of the dated line before it. If that line is under such a title
// itself, the diary puts its titles first.
fn Cutter.may_follow_date(self, items: [Item], at: Int) -> Bool {
  is_timed_title(items, at)
    and not (@labels.innermost() is some(above) and is_timed_title(items, above))
}

// Whether it's a bold title whose next line has a time, and neither has a date.
fn is_timed_title(items: [Item], at: Int) -> Bool {
  (title, next) = (items[at], items.get(at + 1) else return false)
  title.rank == bold_rank
    and title.line.dates.is_empty()
    and not title.line.is_generic()
    and not next.line.times.is_empty()
    and next.line.dates.is_empty()
}

fn Cutter.use_of(edit self, items: [Item], at: Int) -> Use {
  require 0 <= at < items.size

  // An entry's years are filled in by the last dateline that stated its own. No other line counts.
  claim if result is :starts_entry(context) { context.anchor == old @context.anchor }
  claim if result != :omitted(:page_date) { @context.anchor == old @context.anchor }
  claim if result == :omitted(:page_date)
      and items[at].line.stamp() returns stamp
      and items[at].line.page_date() returns date {
    @context.anchor == if stamp == :updated or date is none { old @context.anchor } else { date }
  }

  item = items[at]
  if item.line.stamp() == :updated { return :omitted(:page_date) }

  // A page with one sermon is read as far as its title or its text, and the rest follows that.
  is_one_sermon = @context.page.genre is :one_sermon(_)
  if @context.page.kind is :single and (@opening is not none or not is_one_sermon) {
    return @start_if(@opening is none, :story, at)
  }

  is_decoration = item.line.is_decoration()
  if is_one_sermon and @opening is not none {
    return if is_decoration { :omitted(:decoration) } else { :continues_entry }
  }

  if (item.block.gap is :rule or is_decoration)
      and not (@is_after_title(at) or @is_after_sermon_head(items, at)) {
    @opening = none
  }

  if is_decoration { return :omitted(:decoration) }

  is_posting = item.line.stamp() == :posted
  if is_posting or item.is_dateline {
    if @opening is not none and (is_posting or @keeps_date(items, at)) { return :continues_entry }
    @enter_dateline(item, at)
    return :omitted(:page_date)
  }

  if @replaces_dateline(items, at) { @context.dateline = none }
  if @lists_other_day(items, at) { @opening = none }
  if is_title(items, at) { return @use_of_title(items, at) }
  @start_if(@opening is none or @starts_untitled(items, at), @opening_of(item.line), at)
}

// A diary only ends at a date that's more prominent than its heading. So a Sunday in the style of
// its week's date may really be the next week's, and the events under it that week's notices.
fn Cutter.doubtful_sunday(self, items: [Item], at: Int) -> Text? {
  (item, week) = (items[at], items[try @part.diary?.issue])
  is_day = item.rank <= min(week.rank, bold_rank) and item.line.starts_with_date()
  day = if is_day { item } else { items[try @dateline] }
  is_like_week =
    day.rank == week.rank and day.line.times.is_empty() and not week.line.dates.is_empty()
  is_in_force = is_day or @context.dateline is not none
  if is_in_force and is_like_week and layout.is_sunday(day) { day.line.text } else { none }
}

// Whether an item of a list begins an entry of its own, and not a page or a story that has the
// list.
fn Cutter.opens_with_own_item(self, item: Item) -> Bool {
  is_uncut = @context.page.kind is :single or @context.page.genre is :one_sermon(_)
  item.block.role is :list_item
    and not is_uncut
    and (@opening != :story or item.line.starts_with_date())
}

fn Cutter.start_if(edit self, starts: Bool, opening: Opening, at: Int) -> Use {
  if not starts { return :continues_entry }
  @opening = opening
  @first = at
  :starts_entry(@context)
}

fn Cutter.is_after_title(self, at: Int) -> Bool { @opening is some(:title(_)) and at == @first + 1 }

// A sermon's title and date aren't an entry by themselves, whatever parts them from its text.
fn Cutter.is_after_sermon_head(self, items: [Item], at: Int) -> Bool {
  @context.page.genre is not :ordinary
    and @opening is some(:title(_))
    and at == @first + 2
    and not items[at - 1].line.dates.is_empty()
    and not items[at - 1].line.text.ends_with(".")
}

// Whether a line that's only a date belongs to the open entry, as the day of its event may.
fn Cutter.keeps_date(self, items: [Item], at: Int) -> Bool {
  item = items[at]
  is_like_last_dateline = @dateline is some(last)
    and items[last].rank == item.rank
    and (items[last].line.page_date() is none) == (item.line.page_date() is none)
  match @opening {
    some(:title(rank)) if @is_after_title(at) =>
      item.rank >= rank or (@context.page.genre is not :ordinary and not is_like_last_dateline)
    some(:title(rank)) => item.rank > rank and not is_like_last_dateline
    else => item.block.gap is :line_break and not is_like_last_dateline
  }
}

fn Cutter.enter_dateline(edit self, item: Item, at: Int) {
  line = item.line
  date = line.page_date()
  is_sunday =
    @is_weekly or @part.heads_week or line.dates.any(mention => mention.written.weekday == 7)
  names_issue = line.names_news() or line.has_word(word => word == "week")
  @context.is_under_issue = line.stamp() is none
    and (is_sunday or names_issue or line.dates.is_empty() or line.restates(@context.page.date))
  @context.is_under_week = @part.heads_week
  @context.anchor = date else @context.anchor
  @context.dateline = line.text
  @context.has_titled_dateline = @context.page.genre is not :ordinary
    and not @part.is_diary
    and item.rank < plain_rank
    and not line.dates.is_empty()
    and line.has_own_words()
    and line.stamp() is none
  @dateline = at
  @opening = none
}

// Whether a line such as "20 April 2014 - Easter flowers" takes over from the last dateline.
fn Cutter.replaces_dateline(self, items: [Item], at: Int) -> Bool {
  last = @dateline else return false
  item = items[at]
  at > last + 1
    and item.rank == items[last].rank
    and item.rank < plain_rank
    and item.line.starts_with_date()
    and item.line.page_date() is not none
    and item.line.times.is_empty()
}

// In a diary, a line that begins with another date is no part of an entry that has its day already.
fn Cutter.lists_other_day(self, items: [Item], at: Int) -> Bool {
  line = items[at].line
  if not (@part.is_diary and line.starts_with_date() and line.has_own_words()) { return false }
  day = if items[@first].line.starts_with_date() {
    some(@first)
  } else if @is_after_title(at) {
    none
  } else {
    @dateline
  }

  day is some(above)
    and not items[above].line.dates.is_empty()
    and not line.shares_day(items[above].line)
}

fn Cutter.is_in_notices(self) -> Bool {
  @context.is_under_issue and @context.page.genre is :ordinary
}

// Whether a title goes with the dateline of an issue, as "The Epiphany" does.
fn Cutter.names_issue(self, items: [Item], at: Int) -> Bool {
  item = items[at]
  is_joined = item.block.gap is :line_break and items.get(at + 1)?.block.gap != :line_break
  @dateline == at - 1 and @is_in_notices() and (is_joined or item.line.names_feast())
}

fn Cutter.use_of_title(edit self, items: [Item], at: Int) -> Use {
  item = items[at]
  if @context.page.genre is not :ordinary
      and @is_after_title(at)
      and item.line.restates(@context.page.issue_date()) {
    return :continues_entry
  }

  if @opening is some(:title(rank)) and item.rank >= rank {
    is_subtitle = item.rank > rank or item.block.gap is :line_break
    is_only_when = item.line.other_words().all(word => word.text is "at" | "from" | "to" | "on")
    is_in_head = @is_after_title(at) or @is_after_sermon_head(items, at)
    if is_only_when or (is_in_head and is_subtitle) { return :continues_entry }
  }

  if @dated_line is not none and not @may_follow_date(items, at) { @dated_line = none }
  @labels.end_at_title(items, at)
  if @dateline is some(last)
      and at > last + 1
      and not @is_in_notices()
      and item.rank < items[last].rank
      and items[last].rank < plain_rank {
    @context.dateline = none
  }

  if @names_issue(items, at) { return :omitted(:label) }
  is_section = if @dated_line is not none {
    false
  } else if @context.page.genre is :one_sermon(_) {
    labels.is_label_over_sermon(items, at, is_uncut: @context.page.kind is :single)
  } else if @context.page.genre is not :ordinary {
    labels.is_label_among_sermons(items, at)
  } else {
    labels.is_label(items, at)
  }

  if not is_section { return @start_if(true, :title(item.rank), at) }
  @labels.open(items, at)
  @opening = none
  :omitted(:label)
}

fn Cutter.opening_of(self, line: Line) -> Opening {
  if @part.is_diary and line.starts_with_date() { return :paragraph }
  if @context.page.genre is not :ordinary and (not @part.is_diary or line.times.is_empty()) {
    return :story
  }

  is_dated_story = line.starts_with_date() and line.page_date() is not none
  is_under_day = @context.dateline is not none and not @context.is_under_issue
  if @context.page.kind is not :diary
      and line.times.is_empty()
      and (is_dated_story or is_under_day) {
    :story
  } else {
    :paragraph
  }
}

// Whether a block that's no title ends the open entry, and starts another.
fn Cutter.starts_untitled(self, items: [Item], at: Int) -> Bool {
  if @opening is some(:title(_)) { return false }
  item = items[at]
  previous = items[at - 1]
  first = items[@first]
  is_same_paragraph = item.block.gap is :line_break
  if item.line.starts_with_date() {
    return not is_same_paragraph
      or first.line.starts_with_date()
      or (items.get(at + 1) is some(next) and next.line.starts_with_date())
  }

  if item.line.starts_with_time()
      and first.line.starts_with_time()
      and (@context.dateline is not none or @context.issue is not none) {
    return true
  }

  // A sermon's bold words are only emphasis, unless such words are all that parts the sermons.
  is_dated = @context.dateline is not none or @context.page.issue_date() is some(:day(_))
  is_emphasis = @context.page.genre is not :ordinary
    and not @part.is_diary
    and (is_dated or first.block.lead_in() is none)
  if item.block.lead_in() is not none
      and not is_emphasis
      and (not is_same_paragraph or first.block.lead_in() is not none) {
    return not first.line.starts_with_date() or not is_same_paragraph
  }

  is_introduced = previous.line.text.ends_with(":")
    or (item.block.role is :list_item and first.block.role is not :list_item)
  not (is_same_paragraph or is_introduced or @opening == :story)
}
