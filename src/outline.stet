// Follows a page's headings, to find the date that each of its blocks stands under. This is apart
// from cutting, since a date may be cut into one entry and still stand over the next.
import ./cutting { Context, Item, Use, bold_rank, is_title, plain_rank }
import ./lines { Line }
import ./sections { Part, is_date, is_date_heading }
import ./years { PageDate }

// The last date heading above a block.
pub type Heading =
  | issue  // It says when things were announced, and not when they happen.
  | over(Text)
  | passed(Text)  // A title that's as prominent has come since, so it may have ended.

pub data Setting {
  is_news: Bool = false,
  heading: Heading? = none,
  line: Text? = none,  // The date that begins a line or a row, nearer than the heading.
}

pub fn Setting.date(self) -> Text? {
  @line else if @heading is some(:over(text) | :passed(text)) { text } else { none }
}

pub fn Setting.is_in_doubt(self) -> Bool { @line is none and @heading is some(:passed(_)) }

type Outline {
  issue_date: PageDate?,
  own_date: Int?,  // The item that gives a sheet its date.
  part: Part = Part { is_news: false, is_in_table: false },
  heading: Heading? = none,
  heading_at: Int = 0,
  line: Text? = none,
  line_at: Int = 0,
}

// Returns a setting for each item.
pub fn settings(items: [Item], uses: [Use], parts: [Part], page: Context) -> List<Setting> {
  require uses.size == items.size and parts.size == items.size

  var outline = Outline {
    issue_date: page.issue_date(),
    own_date: if page.kind is :news { sections.own_date(items) } else { none },
  }

  var found = List<Setting>()
  for at, use in uses {
    item = items[at]
    is_rule = item.block.gap is :rule or use == :omitted(:decoration)
    if is_rule or item.line.starts_with_day() { outline.line = none }
    if is_title(items, at) or use == :omitted(:page_date) { outline.close_above(items, at) }
    if outline.part.is_in_table and not parts[at].is_in_table { outline.line = none }
    outline.part = parts[at]
    found.push(Setting { is_news: parts[at].is_news, heading: outline.heading, line: outline.line })
    outline.open_below(items, at, use)
  }

  found
}

// Ends whatever a title or a dateline is too prominent to stand under.
fn Outline.close_above(edit self, items: [Item], at: Int) {
  (rank, is_dateline) = (items[at].rank, items[at].is_dateline)
  if rank <= items[@line_at].rank { @line = none }

  some(:over(text) | :passed(text)) = @heading else return
  date_rank = items[@heading_at].rank

  // The titles of a day may be in any style, and the first of them shows which.
  is_under = rank > date_rank or rank >= min(items[@heading_at + 1].rank, bold_rank)
  if is_under or is_dateline { return }
  @heading = if rank < date_rank < plain_rank { none } else { :passed(text) }
}

fn Outline.open_below(edit self, items: [Item], at: Int, use: Use) {
  item = items[at]
  is_dateline = is_date(item)

  // The first date on a page is often cut into the entry that the page's own title begins.
  heads_title = at + 1 < items.size and items[at + 1].rank >= item.rank and is_title(items, at + 1)
  if is_dateline and (use == :omitted(:page_date) or heads_title) {
    @heading = if @is_issue(item.line, at) { :issue } else { :over(item.line.text) }
    @heading_at = at
    @line = none
  } else if is_date_heading(item) {
    if not @is_issue(item.line, at) { @open_line(items, at) }
  } else if item.line.starts_with_date() and not @part.is_news {
    @open_line(items, at)
  }
}

fn Outline.open_line(edit self, items: [Item], at: Int) {
  line = items[at].line
  @line = line.opening_dates() else line.text
  @line_at = at
  if @heading != :issue and items[at].rank <= items[@heading_at].rank { @heading = none }
}

// In news, a month or a year alone names an issue too.
fn Outline.is_issue(self, line: Line, at: Int) -> Bool {
  at == @own_date
    or line.restates(@issue_date)
    or line.has_word(word => lines.is_news_word(word) or word == "week")
    or (line.dates.is_empty() and @part.is_news)
}
