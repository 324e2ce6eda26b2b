// Proposes a use for each block of each page. All of this is judgment, and the migration module
// accounts for every block whatever is proposed.
import time { Date }
import ./blocks { Block }
import ./cutting { Context, PageKind, Use }
import ./dates { Order }
import ./doubts { Doubt }
import ./furniture
import ./headings
import ./lines
import ./page_dates { Finding }
import ./reader { Page }
import ./sheets

pub data Plan { uses: List<Use>, doubts: List<Doubt> }

pub fn plan(pages: [Page], order: Order?) -> List<Plan> {
  var title_counts = Map<Text, Int>()
  for page in pages { title_counts.increment(page.title) }
  titles = pages.map(page => if title_counts[page.title] == 1 and not page.title.is_empty() {
    some(page.title)
  } else {
    none
  })

  findings =
    List.filled_by(pages.size, at => page_dates.find(pages[at], titles[at] is not none, order))
  is_issue = List.filled_by(pages.size, at => {
    (findings[at] is some(found) and found.chosen.source is not :stamp)
      or lines.parse(pages[at].path, order).names_news()
      or has_dateline(pages[at], order)
  })

  is_furniture = furniture.find(pages, is_issue, order)
  List.filled_by(
    pages.size,
    at => plan_page(pages[at], is_furniture[at], titles[at], findings[at], order),
  )
}

// The day of a dated issue. A page's last change isn't one.
fn day_of(finding: Finding?) -> Date? {
  chosen = (try finding).chosen
  if chosen.date is :day(day) and chosen.source is not :stamp { day } else { none }
}

fn has_dateline(page: Page, order: Order?) -> Bool {
  items = cutting.items_of(page.blocks, order)
  items.any(item => item.is_dateline) or headings.may_be_sheet(items)
}

fn plan_page(
  page: Page,
  is_furniture: [Bool],
  title: Text?,
  finding: Finding?,
  order: Order?,
) -> Plan {
  var positions = List.filled_by(page.blocks.size, at => at).filter(at => not is_furniture[at])
  var content = positions.map(at => page.blocks[at])
  var uses = List.filled(page.blocks.size, Use.furniture)
  head = if day_of(finding) is some(day) { sheets.head_of(content, day, order) } else { none }
  names = head?.names else []
  for at in reverse names {
    uses[positions.remove(at)] = :omitted(:label)
    _ = content.remove(at)
  }

  date = finding?.chosen.date
  context = Context {
    kind: kind_of(page.path, title, content, finding, order),
    page_title: title,
    page_date: date,
    is_dated_by_stamp: finding?.chosen.source == :stamp,
    anchor: date,
  }

  sheet_date = head?.date.map(at => at - names.size)
  for at, use in cutting.cut(content, context, order, sheet_date) { uses[positions[at]] = use }
  var doubts = finding.map(found => doubts_about(page.path, found)) else []
  if not uses.any(use => use is :starts_entry(_)) {
    doubts.push(Doubt { topic: :no_entries, place: page.path, text: page.title })
  }

  Plan { uses, doubts }
}

fn kind_of(
  path: Str,
  title: Text?,
  content: [Block],
  finding: Finding?,
  order: Order?,
) -> PageKind {
  heading =
    content.first_items(1).filter(block => block.looks_like_heading()).map(block => block.text())

  // The heading knows best, since a diary may be kept in the news folder.
  for name in (heading + [path, title else ""]).map(text => lines.parse(text, order)) {
    if name.has_word(word => lines.is_news_word(word)) { return :news }
    if name.names_diary() { return :diary }
  }

  if day_of(finding) is not none { return :news }
  var items = cutting.items_of(content, order)
  headings.mark_sheet_head(edit items, none)
  if items.first()?.is_dateline == true {
    return if headings.own_date(items) is none { :days } else { :news }
  }

  body = items.map(item => item.line)
  is_dated_part =
    body.map(line => line.is_dateline() or line.starts_with_date() or line.stamp() == :posted)
  has_news_section = body.any(line => line.is_generic() and line.names_news())
    and body.any(line => not line.dates.is_empty())
  if has_news_section or is_dated_part.count(is_dated => is_dated) >= 2 { :mixed } else { :single }
}

fn doubts_about(path: Str, found: Finding) -> List<Doubt> {
  outcome = found.chosen.date.text()
  source = "its {found.chosen.source.description}"
  var all = found.conflicts.map(other => Doubt {
    topic: :page_date_conflict,
    place: path,
    text: "its {other.source.description} says {other.date.text()}",
    outcome,
  })

  all.push(Doubt { topic: :page_date, place: path, text: source, outcome })
  if found.chosen.is_guessed {
    all.push(Doubt { topic: :date_order, place: path, text: source, outcome })
  }

  all
}
