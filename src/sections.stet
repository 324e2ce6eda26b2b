// Follows a page's headings, to find which of its parts are news and which are diaries.
import ./cutting { Context, Item, bold_rank, is_label, is_title, plain_rank }
import ./lines { Line }
import ./outline
import ./wording
import ./years { PageDate }

// A diary in news, which the date above it is no day of. Its fields are positions of items.
pub data Diary {
  first: Int,
  issue: Int?,  // The date of the sheet or the week that it's in.
}

// What an item is part of. A heading is part of the section that it opens.
pub data Part {
  is_news: Bool = false,
  is_in_table: Bool = false,
  diary: Diary? = none,
  resumes_news: Bool = false,  // A diary has just ended, and the date above it holds again.
}

// A part of the page that's called news, or a diary.
data Section { heading: Int, rank: Int, is_news: Bool }

data DateHeading { at: Int, is_in_news: Bool }

type Walk {
  is_news_page: Bool,
  issue_date: PageDate?,
  own_date: Int?,
  sections: List<Section> = [],
  is_in_table: Bool = false,  // It's a sheet's table of dates, which may have no heading.
  // The last one outside `diary`, and the more prominent ones above.
  dates: List<DateHeading> = [],
  diary: Diary? = none,
  day: Int? = none,  // The last date heading inside `diary`.
}

// Returns a part for each item.
pub fn parts(items: [Item], page: Context) -> List<Part> {
  var walk = Walk {
    is_news_page: page.kind is :news,
    issue_date: page.issue_date(),
    own_date: if page.kind is :news { own_date(items) } else { none },
  }

  var found = List<Part>()
  for at in 0..items.size {
    walk.close_above(items, at)
    is_in_news = walk.is_news()
    walk.open_below(items, at)
    resumes_news = walk.end_diary(items)
    if walk.diary is none and page.kind is not :diary { walk.begin_diary(items, at, is_in_news) }
    if is_date_heading(items[at]) { walk.note_date(items, at) }
    found.push(Part {
      is_news: walk.is_news(),
      is_in_table: walk.is_in_table,
      diary: walk.diary,
      resumes_news,
    })
  }

  found
}

// A date at the top of a page is the page's own, unless it's only the first of several like it.
pub fn own_date(items: [Item]) -> Int? {
  top = try items.find_where(item => is_date_heading(item) or item.rank == plain_rank)
  if not is_date_heading(items[top]) { return none }
  for item in items[top + 1..] {
    if item.rank < plain_rank and heads_diary(item.line) { break }
    if item.rank == items[top].rank and is_date_heading(item) { return none }
  }

  top
}

pub fn is_date(item: Item) -> Bool { item.is_dateline and item.line.stamp() is none }

// A heading such as "6 October - Harvest" is one too, though it's cut as the title of an entry.
pub fn is_date_heading(item: Item) -> Bool {
  is_date(item) or (item.rank < bold_rank and item.line.starts_with_date())
}

fn heads_news(line: Line) -> Bool { line.has_word(word => lines.is_news_word(word)) }
fn heads_diary(line: Line) -> Bool { wording.heads_diary(line) and not heads_news(line) }

fn Walk.is_news(self) -> Bool {
  not @is_in_table and (@sections.last()?.is_news else @is_news_page)
}

// Ends the sections that a title or a dateline is too prominent to stand in.
fn Walk.close_above(edit self, items: [Item], at: Int) {
  item = items[at]
  if item.block.cell_count == 0 { @is_in_table = false }
  if not is_title(items, at) and not item.is_dateline { return }
  if @is_title_of_day(items, at) { return }
  @sections.retain(
    section => section.rank < item.rank or (section.rank == item.rank and item.is_dateline)
  )
}

// The titles under a diary's day may be as prominent as the diary's own heading.
fn Walk.is_title_of_day(self, items: [Item], at: Int) -> Bool {
  day = @day else return false
  line = items[at].line
  outline.stands_under(items, at, day)
    and not (is_date_heading(items[at]) or heads_news(line) or heads_diary(line))
}

fn Walk.open_below(edit self, items: [Item], at: Int) {
  item = items[at]
  if (item.rank < plain_rank or is_date(item))
      and (heads_news(item.line) or heads_diary(item.line))
      and heads_section(items, at) {
    @sections.retain(outer => outer.rank < item.rank)
    @sections.push(Section { heading: at, rank: item.rank, is_news: heads_news(item.line) })
  }

  if @is_news() and @starts_table(item) { @is_in_table = true }
}

// Whether a line heads what follows it, and isn't only the title of one entry.
fn heads_section(items: [Item], at: Int) -> Bool {
  heads_date =
    items.get(at + 1) is some(next) and items[at].rank < next.rank < plain_rank and is_date(next)
  is_date(items[at]) or heads_date or (is_title(items, at) and is_label(items, at))
}

// A sheet that's laid out as a table may have its own date in the first row.
fn Walk.starts_table(self, row: Item) -> Bool {
  is_sheet = @issue_date is some(:day(_)) or @own_date is not none
  is_banner = row.line.restates(@issue_date) and row.line.times.is_empty()
  is_dated = row.line.starts_with_date() and not is_date_heading(row)
  is_sheet and row.block.cell_count > 1 and is_dated and not is_banner
}

fn Walk.note_date(edit self, items: [Item], at: Int) {
  if @diary is some(diary) {
    if is_date(items[at]) and at > diary.first { @day = at }
    return
  }

  @dates.retain(date => items[date.at].rank < items[at].rank)
  @dates.push(DateHeading { at, is_in_news: @is_news() or at == @own_date })
}

// Ends the diary if its section or its table has ended, and returns whether it did.
fn Walk.end_diary(edit self, items: [Item]) -> Bool {
  diary = @diary else return false
  is_table = items[diary.first].line.starts_with_date() and @is_in_table
  if is_table or @sections.any(section => section.heading == diary.first) { return false }
  @diary = none
  @day = none
  true
}

fn Walk.begin_diary(edit self, items: [Item], at: Int, is_in_news: Bool) {
  item = items[at]

  // "This week" may be the head of the whole sheet.
  heads_sheet = @own_date is some(own) and at <= own and not item.line.names_diary()
  is_heading = @sections.last() is some(last) and last.heading == at and not last.is_news
  if not (@is_in_table or (is_heading and not heads_sheet)) { return }
  if not is_in_news and @dates.last()?.is_in_news != true { return }

  // A list of events under one day stays on that day.
  over = @dates.last_where(date => items[date.at].rank < item.rank)
  if over is some(date) and not @may_be_issue(items, date) { return }

  issue = @dates.last_where(date => {
    above = items[date.at]
    is_over = above.rank < item.rank or date.at == @own_date
    @may_be_issue(items, date) and (is_over or (is_in_news and heads_news(above.line)))
  })

  @diary = Diary { first: at, issue: issue?.at }
}

// In a dated sheet, a later date is a day that the sheet looks ahead to.
fn Walk.may_be_issue(self, items: [Item], date: DateHeading) -> Bool {
  date.is_in_news and not items[date.at].line.is_day_after(@issue_date, anchor: @issue_date)
}
