// Decides where each entry of a page begins. The outline says which dates it stands under.
import ./blocks { Block, Omission }
import ./contexts { Context }
import ./dates { Order }
import ./genres { Rules }
import ./headings { has_only_season_words, has_own_words }
import ./labels { OpenLabels }
import ./layout { Item, bold_rank, is_title, items_of }
import ./lines { Line }
import ./outline { Outline, Purpose }
import ./page_facts { PageFacts }
import ./sections { Part }
import ./stamps { stamp_of }
import ./wording { is_generic }

pub type Use = furniture | omitted(Omission) | starts_entry(Context) | continues_entry

// How the entry that's being read began.
type Opening =
  | title(Int)  // With a heading of this rank.
  | story       // With a date, and it runs on for as many paragraphs as there are.
  | paragraph

type Cutter<R: Rules> {
  rules: R,
  page: PageFacts,
  order: Order?,
  outline: Outline,
  labels: OpenLabels = OpenLabels(),
  opening: Opening? = none,
  first: Int = 0,  // The item that began the entry.
}

// Returns a use for each block of a page's content. `sheet_date` is the block that dates a sheet.
pub fn cut(content: [Block], page: PageFacts, order: Order?, sheet_date: Int? = none) -> List<Use> {
  match page.genre {
    :ordinary => cut_by(genres.Ordinary { page, sheet_date }, content, page, order)
    :sermons | :one_sermon(_) => cut_by(genres.Sermons { page }, content, page, order)
  }
}

fn cut_by<R: Rules>(take rules: R, content: [Block], page: PageFacts, order: Order?) -> List<Use> {
  var items = items_of(content, order)
  parts = rules.parts(edit items)
  for at, part in parts { items[at].is_dateline = part.is_dateline }
  var cutter = Cutter { rules, page, order, outline: Outline(items, page) }
  var uses = List<Use>()
  for at, part in parts {
    cutter.enter(items, at, part)
    uses.push(cutter.use_of(items, at))
  }

  uses
}

fn Cutter.enter(edit self, items: [Item], at: Int, part: Part) {
  if @outline.part.diary is some(diary) {
    // A heading that opened both the page and a diary is a section of the news after that.
    if part.resumes_news and diary.first == 0 { @labels.demote_page_label() }

    // A title ends a section by itself, but a dateline doesn't.
    if part.diary is none and items[at].is_dateline { @labels.end_at_dateline(items, at) }
  }

  @outline.enter(items, part)
}

fn Cutter.use_of(edit self, items: [Item], at: Int) -> Use {
  require 0 <= at < items.size

  // An entry's years are filled in by the last dateline that stated its own. No other line counts.
  claim if result is :starts_entry(context) { context.setting.anchor == old @outline.anchor() }
  claim if result != :omitted(:page_date) { @outline.anchor() == old @outline.anchor() }
  claim if result == :omitted(:page_date)
      and stamp_of(items[at].line) returns stamp
      and items[at].line.page_date() returns date {
    @outline.anchor()
      == if stamp == :updated or date is none { old @outline.anchor() } else { date }
  }

  purpose = @purpose_of(items, at)
  setting = @outline.step(items, at, purpose)
  match purpose {
    :last_change | :dateline => :omitted(:page_date)
    :decoration => :omitted(:decoration)
    :label => :omitted(:label)
    :continuation => :continues_entry
    :title | :listed_title | :first_text => :starts_entry(Context {
      page: @page,
      setting,
      section: @labels.section,
      is_section_of_page: @labels.is_section_of_page(),
      dated_titles: @labels.dated_titles(items, @page, @order),
      is_list_item: @opens_with_own_item(items[at]),
    })
  }
}

fn Cutter.purpose_of(edit self, items: [Item], at: Int) -> Purpose {
  require 0 <= at < items.size
  claim if stamp_of(items[at].line) returns stamp {
    (result is :last_change) == (stamp == :updated)
  }

  item = items[at]
  stamp = stamp_of(item.line)
  if @outline.ends_listed_title(items, at) { @opening = none }
  if stamp == :updated { return :last_change }
  if @page.is_one_entry() and @purpose_in_only_entry(item, at) is some(purpose) { return purpose }

  is_decoration = item.line.is_decoration()
  if (item.block.gap is :rule or is_decoration) and not @is_after_head(items, at) {
    @opening = none
  }

  if is_decoration { return :decoration }
  if stamp == :posted or item.is_dateline {
    if @opening is not none and (stamp == :posted or @keeps_date(items, at)) {
      return :continuation
    }

    @opening = none
    return :dateline
  }

  if @lists_other_day(items, at) { @opening = none }
  if is_title(items, at) { return @purpose_of_title(items, at) }
  if @opening is not none and not @starts_untitled(items, at) { return :continuation }
  @start_text(@opening_of(item.line), at)
}

// Returns none above a sermon's title or text, since its labels and its date are cut as usual.
fn Cutter.purpose_in_only_entry(edit self, item: Item, at: Int) -> Purpose? {
  if @opening is none {
    return if @page.genre is :one_sermon(_) { none } else { @start_text(:story, at) }
  }

  if @page.kind is not :single and item.line.is_decoration() { :decoration } else { :continuation }
}

// Whether an item of a list begins an entry of its own, and not a page or a story that has the
// list.
fn Cutter.opens_with_own_item(self, item: Item) -> Bool {
  item.block.role is :list_item
    and not @page.is_one_entry()
    and (@opening != :story or item.line.starts_with_date())
}

fn Cutter.start_text(edit self, opening: Opening, at: Int) -> Purpose {
  @opening = opening
  @first = at
  :first_text
}

fn Cutter.is_after_title(self, at: Int) -> Bool { @opening is some(:title(_)) and at == @first + 1 }

fn Cutter.is_after_head(self, items: [Item], at: Int) -> Bool {
  @opening is some(:title(_)) and @rules.is_after_head(items, @first, at)
}

// Whether a line that's only a date belongs to the open entry, as the day of its event may.
fn Cutter.keeps_date(self, items: [Item], at: Int) -> Bool {
  item = items[at]
  is_like_last_dateline = @outline.is_like_last_dateline(items, at)
  match @opening {
    some(:title(rank)) if @is_after_title(at) =>
      item.rank >= rank or @rules.dates_title(items, at, @outline)
    some(:title(rank)) => item.rank > rank and not is_like_last_dateline
    else => item.block.gap is :line_break and not is_like_last_dateline
  }
}

// In a diary, a line that begins with another date is no part of an entry that has its day already.
fn Cutter.lists_other_day(self, items: [Item], at: Int) -> Bool {
  line = items[at].line
  if not (@outline.part.is_diary and line.starts_with_date() and has_own_words(line)) {
    return false
  }

  day = if items[@first].line.starts_with_date() {
    some(@first)
  } else if @is_after_title(at) {
    none
  } else {
    @outline.last_dateline()
  }

  day is some(above)
    and not items[above].line.dates.is_empty()
    and not line.shares_day(items[above].line)
}

// Whether a title goes with the dateline of an issue, as "The Epiphany" does.
fn Cutter.is_name_of_week(self, items: [Item], at: Int) -> Bool {
  item = items[at]
  is_joined = item.block.gap is :line_break and items.get(at + 1)?.block.gap != :line_break
  @outline.last_dateline() == at - 1
    and @outline.is_in_notices()
    and (is_joined or has_only_season_words(item.line))
}

fn Cutter.purpose_of_title(edit self, items: [Item], at: Int) -> Purpose {
  item = items[at]
  if @is_after_title(at) and @rules.dates_title(items, at, @outline) { return :continuation }

  if @opening is some(:title(rank)) and item.rank >= rank {
    is_subtitle = item.rank > rank or item.block.gap is :line_break
    is_only_when = item.line.other_words().all(word => word.text is "at" | "from" | "to" | "on")
    if is_only_when or (is_subtitle and @is_after_head(items, at)) { return :continuation }
  }

  is_listed = @outline.lists(items, at) and @may_follow_date(items, at)
  @labels.end_at_title(items, at)
  if @is_name_of_week(items, at) { return :label }
  if not is_listed and @rules.is_label(items, at) {
    @labels.open(items, at)
    @opening = none
    return :label
  }

  @opening = :title(item.rank)
  @first = at
  if is_listed { :listed_title } else { :title }
}

// Whether a title may be on the day of the dated line before it. If that line is under such a title
// itself, the diary puts its titles first.
fn Cutter.may_follow_date(self, items: [Item], at: Int) -> Bool {
  is_timed_title(items, at)
    and not (@labels.innermost() is some(above) and is_timed_title(items, above))
}

// Whether it's a bold title whose next line has a time, and neither has a date.
fn is_timed_title(items: [Item], at: Int) -> Bool {
  (title, next) = (items[at], items.get(at + 1) else return false)
  title.rank == bold_rank
    and title.line.dates.is_empty()
    and not is_generic(title.line)
    and not next.line.times.is_empty()
    and next.line.dates.is_empty()
}

fn Cutter.opening_of(self, line: Line) -> Opening {
  if @outline.part.is_diary and line.starts_with_date() { return :paragraph }
  if @rules.opens_story(line, @outline.part) { return :story }
  is_dated_story = line.starts_with_date() and line.page_date() is not none
  is_under_day = @outline.is_under_one_day()
  if @page.kind is not :diary and line.times.is_empty() and (is_dated_story or is_under_day) {
    :story
  } else {
    :paragraph
  }
}

// Whether a block that's no title ends the open entry, and starts another.
fn Cutter.starts_untitled(self, items: [Item], at: Int) -> Bool {
  if @opening is some(:title(_)) { return false }
  item = items[at]
  previous = items[at - 1]
  first = items[@first]
  is_same_paragraph = item.block.gap is :line_break
  if item.line.starts_with_date() {
    return not is_same_paragraph
      or first.line.starts_with_date()
      or (items.get(at + 1) is some(next) and next.line.starts_with_date())
  }

  if item.line.starts_with_time()
      and first.line.starts_with_time()
      and (@outline.has_dateline() or @outline.is_in_dated_diary()) {
    return true
  }

  if item.block.lead_in() is not none
      and not @rules.has_emphasis(first, @outline)
      and (not is_same_paragraph or first.block.lead_in() is not none) {
    return not first.line.starts_with_date() or not is_same_paragraph
  }

  is_introduced = previous.line.text.ends_with(":")
    or (item.block.role is :list_item and first.block.role is not :list_item)
  not (is_same_paragraph or is_introduced or @opening == :story)
}
