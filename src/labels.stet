// Tells a label, which heads several entries, from the title of one, and follows the open labels.
import ./dates { Order }
import ./headings { names_issue, names_news_or_diary }
import ./layout { Item, bold_rank, is_title, plain_rank }
import ./lines { Line }
import ./next_issue { names_next_issue }
import ./page_dates
import ./page_facts { PageFacts }
import ./wording { is_generic }

// Whether a title heads several entries, or a whole page of them.
pub fn is_label(items: [Item], at: Int) -> Bool {
  not items[at].line.starts_with_date()
    and (heads_entries(items, at) or heads_titled_stories(items, at))
}

// Whether its words show that, or what stands between it and the next title.
pub fn heads_entries(items: [Item], at: Int) -> Bool {
  item = items[at]
  if titles_next_issue(items, at) { return false }
  if is_generic(item.line) or (at == 0 and names_news_or_diary(item.line)) { return true }

  // A diary may have just one date left in it, but "A date for your diary" is a title.
  if item.line.has_word(word => word is "diary" | "calendar")
      and not item.line.has_word(word => word == "date")
      and items.get(at + 1) is some(next)
      and next.rank > item.rank
      and next.line.starts_with_date() {
    return true
  }

  end = next_title(items, at)
  datelines = items[at + 1..end].count(under => under.is_dateline)
  dated_lines = items[at + 1..end].count(is_dated_entry)

  // A real heading with only a bold line under it is more often a title and a subtitle.
  heads_titles = end == at + 1
    and end < items.size
    and item.rank < items[end].rank
    and (items[end].rank < bold_rank or at == 0)
  heads_titles or datelines >= 2 or dated_lines >= 2
}

// As "Next newsletter" does over its date. "Next week's notices" may well be over those.
fn titles_next_issue(items: [Item], at: Int) -> Bool {
  (title, next) = (items[at].line, items.get(at + 1) else return false)
  names_next_issue(title)
    and not title.has_word(word => word is "week" | "month")
    and next.is_dateline
    and next.rank == plain_rank
}

// A label on a page of sermons, where "Good news" is a title, and a letter may list some dates.
pub fn is_label_among_sermons(page: [Item], at: Int) -> Bool {
  // A letter may end with its date.
  items = if page.last()?.is_dateline == true { page[..page.size - 1] } else { page }
  item = items[at]
  if item.line.starts_with_date() { return false }
  if is_generic(item.line) and names_news_or_diary(item.line) { return true }
  if items.get(at - 1) is some(above) and above.is_dateline and not above.line.dates.is_empty() {
    return false
  }

  if two_dates_under(items, at) is not none { return true }

  end = next_title(items, at)
  under = items[at + 1..end]
  has_date =
    under.first() is some(first) and not first.line.dates.is_empty() and not is_dated_entry(first)
  if under.size == (if has_date { 1 } else { 0 })
      and items.get(end) is some(title)
      and title.rank > item.rank {
    // A bold line or a date is only a subtitle, unless it's the first of several.
    return (title.rank < bold_rank and title.line.dates.is_empty())
      or items[end + 1..].first_where(next => next.rank <= title.rank)?.rank == title.rank
  }

  under.count(each => each.is_dateline or (not has_date and is_dated_entry(each))) >= 2
}

// The same over a page's only sermon, whose first subheading mustn't be taken for its title. A page
// that wouldn't have been cut is titled by its first heading, unless that only says "Sermons".
pub fn is_label_over_sermon(items: [Item], at: Int, is_uncut: Bool) -> Bool {
  line = items[at].line
  if is_generic(line) and names_news_or_diary(line) { return true }
  lower = next_title(items, at)
  if lower == items.size or lower > at + 2 or not is_label_among_sermons(items, at) { return false }

  is_series = line.other_words().all(word => {
    wording.is_filler(word.text) or word.text is "sermons" | "homilies" | "reflections" | "letters"
  })

  rest = items[lower + 1..]
  is_subheading =
    rest.first()?.is_dateline != true and rest.any(item => item.rank == items[lower].rank)
  is_series or not (is_uncut or is_subheading)
}

// The next title, apart from the lesser ones that begin with a date, or else the end of the page.
fn next_title(items: [Item], at: Int) -> Int {
  for next in at + 1..items.size {
    is_dated = items[next].is_dateline or items[next].line.starts_with_date()
    if is_title(items, next) and (not is_dated or items[next].rank <= items[at].rank) {
      return next
    }
  }

  items.size
}

// Unlike a diary's dated line, it may be a heading, as in "6 October - Harvest".
fn is_dated_entry(item: Item) -> Bool { item.line.starts_with_date() and not item.is_dateline }

// Over titles that are more prominent than their dates, it takes two to show which is whose.
fn heads_titled_stories(items: [Item], at: Int) -> Bool {
  some((first, second)) = two_dates_under(items, at) else return false
  titles = items[first + 1..second].filter(item => item.rank < plain_rank)
  titles.any(title => title.rank > items[first].rank)
    or (not titles.is_empty() and second + 1 < items.size and is_title(items, second + 1))
}

// The first two dates under a title, if they're in one style and have only a story between them.
fn two_dates_under(items: [Item], at: Int) -> (Int, Int)? {
  var first = at + 1
  while first < items.size and not (items[first].is_dateline or is_title(items, first)) {
    first += 1
  }

  (rank, date) = (items[at].rank, try items.get(first))

  // Only above the page's first date may a label have an introduction.
  is_under = if first == at + 1 {
    at == 0 or rank < date.rank
  } else {
    rank < date.rank < plain_rank and items[..at].find_last_where(item => item.is_dateline) is none
  }

  if not (is_under and layout.is_date_heading(date)) { return none }
  for next in first + 1..items.size {
    item = items[next]
    if item.rank == date.rank and layout.is_date_heading(item) {
      // Straight under a later title, it's that title's date.
      return if next > first + 2 and is_title(items, next - 1) { none } else { (first, next) }
    }

    // A date's titles may be more prominent than it is, and the first of them shows their style.
    is_in_story = item.rank > date.rank or (item.rank > rank and item.rank >= items[first + 1].rank)
    if is_title(items, next) and not is_in_story { break }
  }

  none
}

// The labels over the block that's being cut.
pub type OpenLabels {
  all: List<Int> = [],  // Positions of items, outermost first.
  pub readonly section: Text? = none,  // The innermost, until a title as prominent ends it.
  of_page: Text? = none,  // A page's heading over its stories, which isn't part of them.
}

pub fn OpenLabels.new() -> OpenLabels { OpenLabels {} }

pub fn OpenLabels.innermost(self) -> Int? { @all.last() }

pub fn OpenLabels.is_section_of_page(self) -> Bool { @section is not none and @section == @of_page }

pub fn OpenLabels.open(edit self, items: [Item], at: Int) {
  line = items[at].line
  @section = line.text
  if at == 0 and line.dates.is_empty() and not heads_entries(items, at) { @of_page = line.text }
  @all.push(at)
}

pub fn OpenLabels.end_at_title(edit self, items: [Item], at: Int) {
  if @all.last() is some(label) and items[at].rank <= items[label].rank { @section = none }
  @all.retain(label => items[label].rank < items[at].rank)
}

// Unlike a title, a dateline goes back to the section around those that it ends.
pub fn OpenLabels.end_at_dateline(edit self, items: [Item], at: Int) {
  @all.retain(label => items[label].rank < items[at].rank)
  @section = @all.last().map(label => items[label].line.text)
}

// Makes the page's heading a label like any other.
pub fn OpenLabels.demote_page_label(edit self) { @of_page = none }

// The labels over the section that name a day or a year, and such a <title> of a page that isn't
// cut, apart from those that date an issue.
pub fn OpenLabels.dated_titles(self, items: [Item], page: PageFacts, order: Order?) -> List<Text> {
  var titles = @all
    .filter(label => items[label].line.text != @section and items[label].line.text != @of_page)
    .map(label => items[label].line)
  if page.kind is :single and page.title is some(title) { titles.push(lines.parse(title, order)) }
  titles
    .filter(line => not line.dates.is_empty() or line.page_date() is not none)
    .filter(line => not (names_issue(line) or restates_issue(line, page)))
    .map(line => line.text)
}

fn restates_issue(line: Line, page: PageFacts) -> Bool {
  issue = page.issue_date() else return false
  line.restates(issue)
    or (page.kind is not :single
      and line.page_date() is some(period)
      and page_dates.contains(period, issue))
}
