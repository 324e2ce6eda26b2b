// Finds the date at the top of a page that's the page's own, by looking at that page alone.
import ./headings { heads_diary }
import ./layout {
  Item, is_date, is_date_heading, is_dated_story, is_sunday, plain_rank, states_year, top_of,
}
import ./wording { names_diary }
import ./years { PageDate }

// A date at the top of a page is the page's own, unless it's only the first of several like it.
pub fn own_date(items: [Item]) -> Int? {
  top = try top_of(items)
  if not is_date_heading(items[top]) { return none }
  for item in items[top + 1..] {
    // "Events" under each of several Saturdays doesn't make a sheet of the first.
    is_diary = item.rank < plain_rank and heads_diary(item.line)
    if is_diary and (is_sunday(items[top]) or item.rank <= items[top].rank) { break }
    if item.rank == items[top].rank and is_date_heading(item) { return none }
  }

  top
}

// The Sunday that heads a sheet with a diary, even if it has a name such as "Harvest". The diary
// shows that it's a sheet. `sheets.heads` needs no diary, and also finds the names around the date,
// but it takes a feast or other pages to show that.
pub fn sunday_over_diary(items: [Item], issue_date: PageDate?) -> Int? {
  at = if is_sunday(try items.first()) { 0 } else { try top_of(items) }
  (head, rest) = (items[at], items[at + 1..])
  if not is_sunday(head) or not (is_date(head) or may_be_named_date(head, at)) { return none }
  if items[..at].any(item => names_diary(item.line)) { return none }
  diary = try rest.find_where(item => item.rank < plain_rank and heads_diary(item.line))
  if issue_date is some(:day(_)) {
    return if head.line.restates(issue_date) { at } else { none }
  }

  // Nothing else dates the page, which may be a run of stories, or the program of one day.
  is_sheet = states_year(head)
    and (at == 0 or is_date(head))
    and not rest[..diary].any(item => item.rank == head.rank and is_dated_story(item))
    and rest[diary..].any(item => item.line.starts_with_date())
  if is_sheet { at } else { none }
}

pub fn mark_sunday_over_diary(edit items: [Item], issue_date: PageDate?) {
  if sunday_over_diary(items, issue_date) is some(at) { items[at].is_dateline = true }
}

pub const words_in_name = 6  // As in "St Matthew, Apostle and Evangelist". More is an announcement.

fn may_be_named_date(item: Item, at: Int) -> Bool {
  item.line.times.is_empty()
    and item.line.other_words().size <= words_in_name
    and (is_dated_story(item) or (at == 0 and item.rank < plain_rank))
}

// Whether a page has such a Sunday anywhere, since its menus and banners aren't yet set aside.
pub fn has_sunday_over_diary(items: [Item]) -> Bool {
  items.find_where(item => is_sunday(item) and states_year(item)) is some(at)
    and sunday_over_diary(items[at..], none) is not none
}
