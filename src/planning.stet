// Proposes a use for each block of each page. All of this is judgment, and the migration module
// accounts for every block whatever is proposed.
import ./blocks { Block }
import ./cutting { Use }
import ./dates { Order }
import ./doubts { Doubt }
import ./furniture
import ./headings { names_news_or_diary }
import ./layout { Item }
import ./lines
import ./own_dates
import ./page_dates { Finding }
import ./page_facts { Genre, PageFacts, PageKind }
import ./reader { Page }
import ./sermons
import ./sheets { Content, Head }
import ./stamps { stamp_of }
import ./wording { is_generic, names_diary }

pub data Plan { uses: List<Use>, doubts: List<Doubt> }

pub fn plan(pages: [Page], order: Order?) -> List<Plan> {
  var title_counts = Map<Text, Int>()
  for page in pages { title_counts.increment(page.title) }
  titles = pages.map(page => if title_counts[page.title] == 1 and not page.title.is_empty() {
    some(page.title)
  } else {
    none
  })

  findings =
    List.filled_by(pages.size, at => page_dates.find(pages[at], titles[at] is not none, order))
  is_dated = List.filled_by(pages.size, at => may_be_issue(pages[at], findings[at], order))
  is_furniture = furniture.find(pages, is_dated, order)
  contents = List.filled_by(
    pages.size,
    at => content_of(pages[at], is_furniture[at], titles[at], findings[at], order),
  )
  heads = sheets.heads(contents, order)
  holds_sermons = sermons.find(pages, contents, is_dated, order)
  List.filled_by(pages.size, at => {
    content = contents[at]
    content_uses = if holds_sermons[at] {
      uses_among_sermons(content, findings[at], order)
    } else {
      uses_of(content, heads[at], order)
    }

    uses = with_furniture(content_uses, is_furniture[at])
    Plan { doubts: doubts_of(pages[at], findings[at], uses), uses }
  })
}

// Whether a page is dated or called news, so that what it shares with others may be announcements.
fn may_be_issue(page: Page, finding: Finding?, order: Order?) -> Bool {
  if finding?.issue_date() is not none or names_news_or_diary(lines.parse(page.path, order)) {
    return true
  }

  items = layout.items_of(page.blocks, order)
  items.any(item => item.is_dateline)
    or own_dates.has_sunday_over_diary(items)
    or sheets.may_have_head(items)
}

fn content_of(
  page: Page,
  is_furniture: [Bool],
  title: Text?,
  finding: Finding?,
  order: Order?,
) -> Content {
  claim result.facts.anchor() == finding?.chosen.date

  positions = List.filled_by(page.blocks.size, at => at).filter(at => not is_furniture[at])
  blocks = positions.map(at => page.blocks[at])
  facts = PageFacts {
    kind: kind_of(page.path, title, blocks, finding, order),
    title,
    date: finding?.chosen.date,
    is_dated_by_stamp: finding?.chosen.source == :stamp,
  }

  Content { path: page.path, blocks, facts }
}

fn uses_among_sermons(content: Content, finding: Finding?, order: Order?) -> List<Use> {
  filed = match (finding?.chosen.source, finding?.chosen.date) {
    (some(:file_name), some(:day(day))) => some(day)
    else => none
  }

  genre =
    sermons.only_one(content, filed, order).map(sermon => Genre.one_sermon(sermon)) else :sermons
  cutting.cut(content.blocks, PageFacts { ..content.facts, genre }, order)
}

// A sheet is cut as if its names weren't there.
fn uses_of(content: Content, sheet_head: Head?, order: Order?) -> List<Use> {
  head = sheet_head else return cutting.cut(content.blocks, content.facts, order)
  var blocks = copy content.blocks
  for at in reverse head.names { _ = blocks.remove(at) }
  date = head.date.map(at => at - head.names.count(name => name < at))
  var uses = cutting.cut(blocks, PageFacts { ..content.facts, kind: :news }, order, date)
  for at in head.names { uses.insert(at, :omitted(:label)) }
  uses
}

fn with_furniture(content_uses: [Use], is_furniture: [Bool]) -> List<Use> {
  positions = List.filled_by(is_furniture.size, at => at).filter(at => not is_furniture[at])
  var uses = List.filled(is_furniture.size, Use.furniture)
  for at, use in content_uses { uses[positions[at]] = use }
  uses
}

fn doubts_of(page: Page, finding: Finding?, uses: [Use]) -> List<Doubt> {
  var doubts = finding.map(found => doubts_about(page.path, found)) else []
  if not uses.any(use => use is :starts_entry(_)) {
    doubts.push(Doubt { topic: :no_entries, place: page.path, text: page.title })
  }

  doubts
}

fn kind_of(
  path: Str,
  title: Text?,
  content: [Block],
  finding: Finding?,
  order: Order?,
) -> PageKind {
  heading =
    content.first_items(1).filter(block => block.looks_like_heading()).map(block => block.text())

  // The heading knows best, since a diary may be kept in the news folder.
  for name in (heading + [path, title else ""]).map(text => lines.parse(text, order)) {
    if headings.heads_news(name) { return :news }
    if names_diary(name) { return :diary }
  }

  if finding?.issue_date() is some(:day(_)) { return :news }
  var items = layout.items_of(content, order)
  own_dates.mark_sunday_over_diary(edit items, none)
  if items.first()?.is_dateline == true {
    return if own_dates.own_date(items) is none or opens_calendar(items, finding) {
      :days
    } else {
      :news
    }
  }

  body = items.map(item => item.line)
  is_dated_part = body.map(
    line => headings.is_dateline(line) or line.starts_with_date() or stamp_of(line) == :posted
  )
  has_news_section = body.any(line => is_generic(line) and names_news_or_diary(line))
    and body.any(line => not line.dates.is_empty())
  if has_news_section or is_dated_part.count(is_dated => is_dated) >= 2 { :mixed } else { :single }
}

// A month that stands straight over one of its days is no issue's date, unless it dates the page.
fn opens_calendar(items: [Item], finding: Finding?) -> Bool {
  finding?.issue_date() is not some(:month(_))
    and items[0].line.dates.is_empty()
    and items.get(1)?.line.starts_with_date() == true
}

fn doubts_about(path: Str, found: Finding) -> List<Doubt> {
  outcome = found.chosen.date.text()
  source = "its {found.chosen.source.description}"
  var all = found.conflicts.map(other => Doubt {
    topic: :page_date_conflict,
    place: path,
    text: "its {other.source.description} says {other.date.text()}",
    outcome,
  })

  all.push(Doubt { topic: :page_date, place: path, text: source, outcome })
  if found.chosen.is_guessed {
    all.push(Doubt { topic: :date_order, place: path, text: source, outcome })
  }

  all
}
