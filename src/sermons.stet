// Finds the pages that hold sermons or letters. One may look just like a weekly sheet, so this goes
// by a few words in a few places, as README.md says, and not by what the page's text is like.
import time
import ./blocks { Block }
import ./dates { Order }
import ./headings
import ./layout { Item, is_title, plain_rank }
import ./lines { Line }
import ./next_issue { is_called }
import ./page_dates
import ./page_facts { PageFacts, Sermon }
import ./reader { Page }
import ./sections
import ./sheets { Content }
import ./stamps { stamp_of }
import ./wording { is_generic, names_diary }
import ./years { PageDate }

// Says, for each page, whether it holds sermons. `is_dated` says which pages are dated.
pub fn find(pages: [Page], contents: [Content], is_dated: [Bool], order: Order?) -> List<Bool> {
  // A page's first heading may have been set aside as furniture. It's still the page's own, unless
  // it's a link, or opens an undated page too, as the site's banner does.
  openers =
    pages.map(page => first_heading(page.blocks).filter(block => block.link_labels().is_empty()))
  var banners = Set<Text>()
  for at, opener in openers {
    if not is_dated[at] { banners.extend(opener.map(block => block.text())) }
  }

  List.filled_by(pages.size, at => {
    content = contents[at]
    own = openers[at].filter(block => not banners.has(block.text())) + first_heading(content.blocks)
    var names =
      (own.map(block => block.text()) + [content.path]).map(text => lines.parse(text, order))
    if dating_line(content, order) is some(top) and not is_one_of_several(content, top, order) {
      names.push(lines.parse(content.blocks[top].text(), order))
    }

    names.any(says_sermons) and not names.any(says_notices)
  })
}

// The sermon of a page that holds sermons, if it has just one. `filed` is its file name's day.
pub fn only_one(page: Content, filed: time.Date?, order: Order?) -> Sermon? {
  items = layout.items_of(page.blocks, order).filter(item => stamp_of(item.line) != :updated)
  content = Content { ..page, blocks: items.map(item => item.block) }
  top = dating_line(content, order)
  for at in 0..items.size {
    if at != top and may_date_another(items, at) { return none }
  }

  if has_diary(items, page.facts) { return none }
  if filed is not none { return Sermon { day: filed } }
  at = try top
  line = items[at].line
  if line.starts_with_date() and is_one_of_several(content, at, order) { return none }
  day = years.read((try line.dates.first()).written, page.facts.date).date()
  Sermon { day, line: line.text }
}

// Whether it's a heading that names a date, or a line that's just a date.
fn may_date_another(items: [Item], at: Int) -> Bool {
  line = items[at].line
  is_just_date = line.other_words().is_empty() and line.times.is_empty()
  items[at].is_dateline or (not line.dates.is_empty() and (is_title(items, at) or is_just_date))
}

// A title such as "This week's sermon" heads no diary.
fn has_diary(items: [Item], page: PageFacts) -> Bool {
  below_titles = items.find_where(item => {
    item.rank == plain_rank or item.is_dateline or is_generic(item.line) or names_diary(item.line)
  })

  page.kind is :diary
    or sections.parts(items[(below_titles else items.size)..], page).any(part => part.is_diary)
}

fn says_sermons(line: Line) -> Bool {
  line.has_word(word => {
    word is "sermon" | "sermons" | "homily" | "homilies" | "reflection" | "reflections" | "letter"
      | "letters"
  })
}

fn says_notices(line: Line) -> Bool {
  is_called(line, word => {
    word is "notice" | "notices" | "sheet" | "sheets" | "newsletter" | "newsletters" | "bulletin"
      | "bulletins"
  })
}

fn first_heading(blocks: [Block]) -> List<Block> {
  at = blocks.find_where(block => block.looks_like_heading()) else return []
  [blocks[at]]
}

// The line at the top of a page that gives its date, and not that of its first notice or event.
fn dating_line(page: Content, order: Order?) -> Int? {
  top = layout.items_of(page.blocks.first_items(sheets.longest_head), order)
  at = try top.find_where(
    item => not item.line.dates.is_empty() or item.line.page_date() is some(:month(_))
  )
  (item, filed) = (top[at], page.facts.issue_date())
  if item.is_dateline { return at }

  is_listed = item.line.starts_with_date()
    and (page.facts.kind is :diary or top[..at].any(above => names_diary(above.line)))
  is_sentence = item.line.text.ends_with(".")
  is_first_text = layout.top_of(top[..at]) is none
  is_under_news = top[..at].any(above => headings.heads_news(above.line))
  gives_date = if item.line.restates(filed) {
    is_first_text or not is_sentence
  } else {
    sheets.sheet_day(item, filed) is not none
      or (not is_sentence and not is_under_news and agrees(item, filed))
  }

  if gives_date and not is_listed { at } else { none }
}

// Whether a dated line is only the first of several like it, on a page that has no day of its own.
fn is_one_of_several(page: Content, at: Int, order: Order?) -> Bool {
  item = layout.items_of(page.blocks[at..=at], order)[0]
  not item.is_dateline
    and page.facts.issue_date() is not some(:day(_))
    and sheets.has_like_date(item, page.blocks[at + 1..])
}

// Whether a line states a year, and a date that may be the one that its page is filed under.
fn agrees(item: Item, page: PageDate?) -> Bool {
  stated = item.line.page_date() else return false
  filed = page else return true

  // A page may be filed a few days before its Sunday, or after it.
  if (stated, filed) is (:day(day), :day(other)) and day.weekday() == 7 {
    return time.days_between(day, other).abs() < 7
  }

  page_dates.contains(filed, stated) or page_dates.contains(stated, filed)
}
