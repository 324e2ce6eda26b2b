// What a page's headings say about its dates and its parts, before the page is cut.
import ./cutting { Item, bold_rank, plain_rank }
import ./lines { Line }
import ./wording
import ./years { PageDate }

pub fn heads_news(line: Line) -> Bool { line.is_called(word => lines.is_news_word(word)) }

pub fn heads_diary(line: Line) -> Bool { wording.heads_diary(line) and not heads_news(line) }

pub fn is_date(item: Item) -> Bool { item.is_dateline and item.line.stamp() is none }

// A heading such as "6 October - Harvest" is one too, though it's cut as the title of an entry.
pub fn is_date_heading(item: Item) -> Bool {
  is_date(item) or (item.rank < bold_rank and item.line.starts_with_date())
}

pub fn is_dated_story(item: Item) -> Bool {
  item.line.starts_with_date() and states_year(item) and item.line.times.is_empty()
}

pub fn states_year(item: Item) -> Bool { item.line.page_date() is not none }

pub fn weekday_of(item: Item) -> Int? {
  [mention] = item.line.dates else return none
  mention.written.weekday else years.read(mention.written, none).date()?.weekday()
}

pub fn is_sunday(item: Item) -> Bool { weekday_of(item) == 7 }

// Whether a title stands under the date heading before it. The titles of a day may be in any
// style, and the first of them shows which.
pub fn stands_under(items: [Item], title: Int, date: Int) -> Bool {
  rank = items[title].rank
  rank > items[date].rank or rank >= min(items[date + 1].rank, bold_rank)
}

// The first date or text, below any titles that open the page.
pub fn top_of(items: [Item]) -> Int? {
  items.find_where(item => is_date_heading(item) or item.rank == plain_rank)
}

// A date at the top of a page is the page's own, unless it's only the first of several like it.
pub fn own_date(items: [Item]) -> Int? {
  top = try top_of(items)
  if not is_date_heading(items[top]) { return none }
  for item in items[top + 1..] {
    // "Events" under each of several Saturdays doesn't make a sheet of the first.
    is_diary = item.rank < plain_rank and heads_diary(item.line)
    if is_diary and (is_sunday(items[top]) or item.rank <= items[top].rank) { break }
    if item.rank == items[top].rank and is_date_heading(item) { return none }
  }

  top
}

// The Sunday that heads a sheet with a diary, even if it has a name such as "Harvest".
pub fn sheet_head(items: [Item], issue_date: PageDate?) -> Int? {
  at = if is_sunday(try items.first()) { 0 } else { try top_of(items) }
  (head, rest) = (items[at], items[at + 1..])
  if not is_sunday(head) or not (is_date(head) or may_be_named_date(head, at)) { return none }
  if items[..at].any(item => item.line.names_diary()) { return none }
  diary = try rest.find_where(item => item.rank < plain_rank and heads_diary(item.line))
  if issue_date is some(:day(_)) {
    return if head.line.restates(issue_date) { at } else { none }
  }

  // Nothing else dates the page, which may be a run of stories, or the program of one day.
  is_sheet = states_year(head)
    and (at == 0 or is_date(head))
    and not rest[..diary].any(item => item.rank == head.rank and is_dated_story(item))
    and rest[diary..].any(item => item.line.starts_with_date())
  if is_sheet { at } else { none }
}

pub fn mark_sheet_head(edit items: [Item], issue_date: PageDate?) {
  if sheet_head(items, issue_date) is some(at) { items[at].is_dateline = true }
}

pub const words_in_name = 6  // As in "St Matthew, Apostle and Evangelist". More is an announcement.

fn may_be_named_date(item: Item, at: Int) -> Bool {
  item.line.times.is_empty()
    and item.line.other_words().size <= words_in_name
    and (is_dated_story(item) or (at == 0 and item.rank < plain_rank))
}

// Whether a page has such a head anywhere, since its menus and banners aren't yet set aside.
pub fn may_be_sheet(items: [Item]) -> Bool {
  items.find_where(item => is_sunday(item) and states_year(item)) is some(at)
    and sheet_head(items[at..], none) is not none
}
