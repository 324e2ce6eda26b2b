// Follows a page's headings, to find the date that each of its blocks stands under. This is apart
// from cutting, since a date may be cut into one entry and still stand over the next.
import ./cutting { Context, Item, Use, bold_rank, is_title, plain_rank }
import ./lines { Line }
import ./wording
import ./years { PageDate }

// The last date heading above a block.
pub type Heading =
  | issue  // It says when things were announced, and not when they happen.
  | over(Text)
  | passed(Text)  // A title that's as prominent has come since, so it may have ended.

pub data Setting {
  is_news: Bool = false,
  heading: Heading? = none,
  line: Text? = none,  // The date that begins a line or a row, nearer than the heading.
}

pub fn Setting.date(self) -> Text? {
  @line else if @heading is some(:over(text) | :passed(text)) { text } else { none }
}

pub fn Setting.is_in_doubt(self) -> Bool { @line is none and @heading is some(:passed(_)) }

// A part of the page that's called news, or a diary.
data Section { rank: Int, is_news: Bool }

type Outline {
  is_news_page: Bool,
  issue_date: PageDate?,
  own_date: Int?,  // The item that gives a sheet its date.
  sections: List<Section> = [],
  heading: Heading? = none,
  heading_at: Int = 0,
  line: Text? = none,
  line_at: Int = 0,
  is_in_diary_table: Bool = false,  // It's a sheet's table of dates, which may have no heading.
}

// Returns a setting for each item.
pub fn settings(items: [Item], uses: [Use], page: Context) -> List<Setting> {
  require uses.size == items.size

  var outline = Outline {
    is_news_page: page.kind is :news,
    issue_date: if page.is_dated_by_stamp { none } else { page.page_date },
    own_date: if page.kind is :news { own_date(items) } else { none },
  }

  var found = List<Setting>()
  for at, use in uses {
    item = items[at]
    is_rule = item.block.gap is :rule or use == :omitted(:decoration)
    if is_rule or item.line.starts_with_day() { outline.line = none }
    if is_title(items, at) or use == :omitted(:page_date) { outline.close_above(items, at) }
    if outline.is_in_diary_table and item.block.cell_count == 0 {
      outline.is_in_diary_table = false
      outline.line = none
    }

    found.push(Setting { is_news: outline.is_news(), heading: outline.heading, line: outline.line })
    outline.open_below(items, at, use)
  }

  found
}

// A date at the top of a page is the page's own, unless it's only the first of several like it.
pub fn own_date(items: [Item]) -> Int? {
  top = try items.find_where(item => is_date_heading(item) or item.rank == plain_rank)
  if not is_date_heading(items[top]) { return none }
  for item in items[top + 1..] {
    if item.rank < plain_rank and section_of(item)?.is_news == false { break }
    if item.rank == items[top].rank and is_date_heading(item) { return none }
  }

  top
}

fn is_date(item: Item) -> Bool { item.is_dateline and item.line.stamp() is none }

// A heading such as "6 October - Harvest" is one too, though it's cut as the title of an entry.
fn is_date_heading(item: Item) -> Bool {
  is_date(item) or (item.rank < bold_rank and item.line.starts_with_date())
}

fn section_of(item: Item) -> Section? {
  line = item.line
  is_news = line.has_word(word => lines.is_news_word(word))
  if is_news or wording.heads_diary(line) { Section { rank: item.rank, is_news } } else { none }
}

fn Outline.is_news(self) -> Bool {
  not @is_in_diary_table and (@sections.last()?.is_news else @is_news_page)
}

// Ends whatever a title or a dateline is too prominent to stand under.
fn Outline.close_above(edit self, items: [Item], at: Int) {
  (rank, is_dateline) = (items[at].rank, items[at].is_dateline)
  @sections.retain(section => section.rank < rank or (section.rank == rank and is_dateline))
  if rank <= items[@line_at].rank { @line = none }

  some(:over(text) | :passed(text)) = @heading else return
  date_rank = items[@heading_at].rank

  // The titles of a day may be in any style, and the first of them shows which.
  is_under = rank > date_rank or rank >= min(items[@heading_at + 1].rank, bold_rank)
  if is_under or is_dateline { return }
  @heading = if rank < date_rank < plain_rank { none } else { :passed(text) }
}

fn Outline.open_below(edit self, items: [Item], at: Int, use: Use) {
  item = items[at]
  is_dateline = is_date(item)
  heads_date = item.rank < plain_rank
    and items.get(at + 1) is some(next)
    and item.rank < next.rank < plain_rank
    and is_date(next)
  if (is_dateline or heads_date or use == :omitted(:label)) and section_of(item) is some(section) {
    @sections.retain(outer => outer.rank < section.rank)
    @sections.push(section)
  }

  // The first date on a page is often cut into the entry that the page's own title begins.
  heads_title = at + 1 < items.size and items[at + 1].rank >= item.rank and is_title(items, at + 1)
  if is_dateline and (use == :omitted(:page_date) or heads_title) {
    @heading = if @is_issue(item.line, at) { :issue } else { :over(item.line.text) }
    @heading_at = at
    @line = none
  } else if is_date_heading(item) {
    if not @is_issue(item.line, at) { @open_line(items, at) }
  } else if item.line.starts_with_date() {
    if @is_news() and @starts_diary_table(item) { @is_in_diary_table = true }
    if not @is_news() { @open_line(items, at) }
  }
}

// A sheet that's laid out as a table may have its own date in the first row.
fn Outline.starts_diary_table(self, row: Item) -> Bool {
  is_sheet = @issue_date is some(:day(_)) or @own_date is not none
  is_banner = row.line.restates(@issue_date) and row.line.times.is_empty()
  is_sheet and row.block.cell_count > 1 and not is_banner
}

fn Outline.open_line(edit self, items: [Item], at: Int) {
  line = items[at].line
  @line = line.opening_dates() else line.text
  @line_at = at
  if @heading != :issue and items[at].rank <= items[@heading_at].rank { @heading = none }
}

// In news, a month or a year alone names an issue too.
fn Outline.is_issue(self, line: Line, at: Int) -> Bool {
  at == @own_date
    or line.restates(@issue_date)
    or line.has_word(word => lines.is_news_word(word) or word == "week")
    or (line.dates.is_empty() and @is_news())
}
