// A page's blocks with their lines and styles, and what those show before the page is cut.
import ./blocks { Block }
import ./dates { Order }
import ./headings
import ./lines { Line }
import ./stamps { stamp_of }
import ./wording { is_generic }
import ./years

// A block that isn't furniture. A lower rank is a more prominent style.
pub data Item { block: Block, line: Line, rank: Int, is_dateline: Bool }

pub const bold_rank = 7
pub const plain_rank = 8

pub fn items_of(content: [Block], order: Order?) -> List<Item> {
  content.map(block => {
    line = lines.parse(block.text(), order)
    Item { block, rank: rank_of(block), is_dateline: headings.is_dateline(line), line }
  })
}

pub fn rank_of(block: Block) -> Int {
  if block.role is :heading(level) { return level }
  if block.looks_like_heading() { bold_rank } else { plain_rank }
}

// A bold line is a title only if something stands under it. "All welcome!" often isn't.
pub fn is_title(items: [Item], at: Int) -> Bool {
  if items[at].rank != bold_rank { return items[at].rank < bold_rank }
  if is_generic(items[at].line) { return true }
  next = items.get(at + 1) else return false
  next.block.gap is not :rule
    and (next.rank == plain_rank
      or (next.rank == bold_rank
        and (next.block.gap is :line_break or next.line.starts_with_date())))
}

pub fn is_date(item: Item) -> Bool { item.is_dateline and stamp_of(item.line) is none }

// A heading such as "6 October - Harvest" is one too, though it's cut as the title of an entry.
pub fn is_date_heading(item: Item) -> Bool {
  is_date(item) or (item.rank < bold_rank and item.line.starts_with_date())
}

pub fn is_dated_story(item: Item) -> Bool {
  item.line.starts_with_date() and states_year(item) and item.line.times.is_empty()
}

pub fn states_year(item: Item) -> Bool { item.line.page_date() is not none }

pub fn weekday_of(item: Item) -> Int? {
  [mention] = item.line.dates else return none
  mention.written.weekday else years.read(mention.written, none).date()?.weekday()
}

pub fn is_sunday(item: Item) -> Bool { weekday_of(item) == 7 }

// Whether a title stands under the date heading before it. The titles of a day may be in any
// style, and the first of them shows which.
pub fn stands_under(items: [Item], title: Int, date: Int) -> Bool {
  rank = items[title].rank
  rank > items[date].rank or rank >= min(items[date + 1].rank, bold_rank)
}

// The first date or text, below any titles that open the page.
pub fn top_of(items: [Item]) -> Int? {
  items.find_where(item => is_date_heading(item) or item.rank == plain_rank)
}
