// Follows a page's headings, to find which of its parts are news and which are diaries.
import ./cutting { Context, Item, bold_rank, is_label, is_title, plain_rank }
import ./lines
import ./wording
import ./years { PageDate }

// What an item is part of. A heading is part of the section that it opens.
pub data Part { is_news: Bool, is_in_table: Bool }

// A part of the page that's called news, or a diary.
data Section { rank: Int, is_news: Bool }

type Walk {
  is_news_page: Bool,
  issue_date: PageDate?,
  own_date: Int?,
  sections: List<Section> = [],
  is_in_table: Bool = false,  // It's a sheet's table of dates, which may have no heading.
}

// Returns a part for each item.
pub fn parts(items: [Item], page: Context) -> List<Part> {
  var walk = Walk {
    is_news_page: page.kind is :news,
    issue_date: page.issue_date(),
    own_date: if page.kind is :news { own_date(items) } else { none },
  }

  var found = List<Part>()
  for at in 0..items.size {
    walk.close_above(items, at)
    walk.open_below(items, at)
    found.push(Part { is_news: walk.is_news(), is_in_table: walk.is_in_table })
  }

  found
}

// A date at the top of a page is the page's own, unless it's only the first of several like it.
pub fn own_date(items: [Item]) -> Int? {
  top = try items.find_where(item => is_date_heading(item) or item.rank == plain_rank)
  if not is_date_heading(items[top]) { return none }
  for item in items[top + 1..] {
    if item.rank < plain_rank and section_of(item)?.is_news == false { break }
    if item.rank == items[top].rank and is_date_heading(item) { return none }
  }

  top
}

pub fn is_date(item: Item) -> Bool { item.is_dateline and item.line.stamp() is none }

// A heading such as "6 October - Harvest" is one too, though it's cut as the title of an entry.
pub fn is_date_heading(item: Item) -> Bool {
  is_date(item) or (item.rank < bold_rank and item.line.starts_with_date())
}

fn section_of(item: Item) -> Section? {
  line = item.line
  is_news = line.has_word(word => lines.is_news_word(word))
  if is_news or wording.heads_diary(line) { Section { rank: item.rank, is_news } } else { none }
}

fn Walk.is_news(self) -> Bool {
  not @is_in_table and (@sections.last()?.is_news else @is_news_page)
}

// Ends the sections that a title or a dateline is too prominent to stand in.
fn Walk.close_above(edit self, items: [Item], at: Int) {
  item = items[at]
  if item.block.cell_count == 0 { @is_in_table = false }
  if not is_title(items, at) and not item.is_dateline { return }
  @sections.retain(
    section => section.rank < item.rank or (section.rank == item.rank and item.is_dateline)
  )
}

fn Walk.open_below(edit self, items: [Item], at: Int) {
  item = items[at]
  if (item.rank < plain_rank or is_date(item))
      and section_of(item) is some(section)
      and heads_section(items, at) {
    @sections.retain(outer => outer.rank < section.rank)
    @sections.push(section)
  }

  if @is_news() and @starts_table(item) { @is_in_table = true }
}

// Whether a line heads what follows it, and isn't only the title of one entry.
fn heads_section(items: [Item], at: Int) -> Bool {
  heads_date =
    items.get(at + 1) is some(next) and items[at].rank < next.rank < plain_rank and is_date(next)
  is_date(items[at]) or heads_date or (is_title(items, at) and is_label(items, at))
}

// A sheet that's laid out as a table may have its own date in the first row.
fn Walk.starts_table(self, row: Item) -> Bool {
  is_sheet = @issue_date is some(:day(_)) or @own_date is not none
  is_banner = row.line.restates(@issue_date) and row.line.times.is_empty()
  is_dated = row.line.starts_with_date() and not is_date_heading(row)
  is_sheet and row.block.cell_count > 1 and is_dated and not is_banner
}
