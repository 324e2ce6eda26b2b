// Finds the pages that hold sermons or letters. One may look just like a weekly sheet, so this goes
// by a few words in a few places, as README.md says, and not by what the page's text is like.
import time
import ./blocks { Block }
import ./cutting { Item }
import ./dates { Order }
import ./headings
import ./lines { Line }
import ./page_dates
import ./reader { Page }
import ./sheets { Content }
import ./years { PageDate }

// Says, for each page, whether it holds sermons. `is_issue` says which pages are dated.
pub fn find(pages: [Page], contents: [Content], is_issue: [Bool], order: Order?) -> List<Bool> {
  // A page's first heading may have been set aside as furniture. It's still the page's own, unless
  // it's a link, or opens an undated page too, as the site's banner does.
  openers =
    pages.map(page => first_heading(page.blocks).filter(block => block.link_labels().is_empty()))
  var banners = Set<Text>()
  for at, opener in openers {
    if not is_issue[at] { banners.extend(opener.map(block => block.text())) }
  }

  List.filled_by(pages.size, at => {
    content = contents[at]
    own = openers[at].filter(block => not banners.has(block.text())) + first_heading(content.blocks)
    var names =
      (own.map(block => block.text()) + [content.path]).map(text => lines.parse(text, order))
    if dating_line(content, order) is some(line) { names.push(line) }
    names.any(says_sermons) and not names.any(says_notices)
  })
}

fn says_sermons(line: Line) -> Bool {
  line.has_word(word => {
    word is "sermon" | "sermons" | "homily" | "homilies" | "reflection" | "reflections" | "letter"
      | "letters"
  })
}

fn says_notices(line: Line) -> Bool {
  line.has_word(word => {
    word is "notice" | "notices" | "sheet" | "sheets" | "newsletter" | "newsletters" | "bulletin"
      | "bulletins"
  })
}

fn first_heading(blocks: [Block]) -> List<Block> {
  at = blocks.find_where(block => block.looks_like_heading()) else return []
  [blocks[at]]
}

// The line at the top of a page that gives its date, and not that of its first notice or event.
fn dating_line(page: Content, order: Order?) -> Line? {
  top = cutting.items_of(page.blocks.first_items(sheets.longest_head), order)
  at = try top.find_where(
    item => not item.line.dates.is_empty() or item.line.page_date() is some(:month(_))
  )
  (item, filed) = (top[at], page.context.issue_date())
  if item.is_dateline { return item.line }

  is_listed = item.line.starts_with_date()
    and (page.context.kind is :diary or top[..at].any(above => above.line.names_diary()))
  is_sentence = item.line.text.ends_with(".")
  is_first_text = headings.top_of(top[..at]) is none
  is_under_news = top[..at].any(above => headings.heads_news(above.line))
  gives_date = if item.line.restates(filed) {
    is_first_text or not is_sentence
  } else {
    sheets.sheet_day(item, filed) is not none
      or (not is_sentence and not is_under_news and agrees(item, filed))
  }

  is_one_of_several =
    filed is not some(:day(_)) and sheets.has_like_date(item, page.blocks[at + 1..])
  if gives_date and not is_listed and not is_one_of_several { item.line } else { none }
}

// Whether a line states a year, and a date that may be the one that its page is filed under.
fn agrees(item: Item, page: PageDate?) -> Bool {
  stated = item.line.page_date() else return false
  filed = page else return true

  // A page may be filed a few days before its Sunday, or after it.
  if (stated, filed) is (:day(day), :day(other)) and day.weekday() == 7 {
    return time.days_between(day, other).abs() < 7
  }

  page_dates.contains(filed, stated) or page_dates.contains(stated, filed)
}
