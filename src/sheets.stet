// Finds the head of a weekly sheet: the lines at its top that only name and date it. If one were
// cut as a title, the notices under it would run together, and their repeats wouldn't be seen.
import time { Date }
import ./blocks { Block }
import ./cutting { Item, plain_rank, rank_of }
import ./dates { Order }
import ./headings { heads_diary, heads_news, states_year }
import ./lines { Line }
import ./wording
import ./years { PageDate }

// Its fields are positions in the page's content.
pub data Head { names: List<Int>, date: Int? }

const longest_head = 4  // In blocks, as with "Notices", a church, a feast and a date.

// Returns the head of a page that's dated to a day, and is named for a feast.
pub fn head_of(content: [Block], filed: Date, order: Order?) -> Head? {
  top = cutting.items_of(content.first_items(longest_head), order)
  date = try top.find_where(item => not item.line.dates.is_empty())
  if not may_date_sheet(top[date], filed) { return none }

  var names = List<Int>()
  for at, item in top[..=date] {
    if item.line.names_diary() or not item.line.times.is_empty() { return none }
    is_label = item.line.is_generic() or (at == 0 and heads_news(item.line))
    if is_label or item.is_dateline { continue }
    if not may_name_sheet(top, at, date, content[date + 1..]) { return none }
    if at < date { names.push(at) }
  }

  if not top[..=date].any(item => wording.is_feast(item.line)) { return none }

  // "St Mary's notices, 15 September" is cut as a label, if nothing is left above it.
  is_label = names.size == date and heads_news(top[date].line) and not top[date].is_dateline
  Head { names, date: if is_label { none } else { date } }
}

// A sheet may be filed a few days before its Sunday, or keep the date of the one it was copied
// from.
fn may_date_sheet(item: Item, filed: Date) -> Bool {
  line = item.line
  is_only_named = line.other_words().size <= headings.words_in_name
    and (item.rank < plain_rank or headings.is_dated_story(item))
  if line.stamp() is not none or not (item.is_dateline or is_only_named) { return false }
  line.restates(PageDate.day(filed))
    or line.dates.any(
      mention => years.read(mention.written, PageDate.day(filed)).date() is some(day)
        and day.weekday() == 7
        and -7 <= time.days_between(filed, day) < 7
    )
}

// Whether a title above the date, or the words beside it, may be the sheet's and not a notice's.
fn may_name_sheet(top: [Item], at: Int, date: Int, body: [Block]) -> Bool {
  item = top[at]
  is_feast = wording.is_feast(item.line)
  is_under_label = top[..at].any(above => heads_news(above.line))
  if item.rank == plain_rank {
    return if at == date { not is_under_label } else { is_feast }
  }

  if has_peer(item, body) {
    return is_feast and not is_under_label and states_year(top[date])
  }

  is_feast or not is_under_label or (at == date and states_year(item))
}

// Whether an announcement in `body` has a title in the same style.
fn has_peer(title: Item, body: [Block]) -> Bool {
  body.any(block => rank_of(block) == title.rank and is_own_title(lines.parse(block.text(), none)))
}

fn is_own_title(line: Line) -> Bool {
  not (line.is_dateline() or line.names_feast() or heads_news(line) or heads_diary(line))
}
