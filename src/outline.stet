// Follows a page's headings, to find the date that each of its blocks stands under. This is apart
// from cutting, since a date may be cut into one entry and still stand over the next.
import time
import ./cutting { Use }
import ./layout { Item, is_date, is_date_heading, is_title, plain_rank, stands_under }
import ./lines { Line }
import ./own_dates
import ./page_facts { PageFacts }
import ./sections { Part }
import ./years { PageDate }

// The last date heading above a block.
pub type Heading =
  | issue  // It says when things were announced, and not when they happen.
  | over(Text)
  | passed(Text)  // A title that's as prominent has come since, so it may have ended.

// A weekday in news or a month in a diary, alone on a line or in a row's first cell.
pub type LoneWord = weekday | month(time.Month)

pub data Setting {
  is_news: Bool = false,
  is_diary: Bool = false,
  is_in_news_diary: Bool = false,
  heading: Heading? = none,
  line: Text? = none,  // The date that begins a line or a row, nearer than the heading.
  day: Text? = none,   // The same for a day with no month, such as "Sat 12th".
  lone_word: LoneWord? = none,
}

pub fn Setting.date(self) -> Text? {
  @line else if @heading is some(:over(text) | :passed(text)) { text } else { none }
}

// Whether its date may have ended, at a title or at a nearer month.
pub fn Setting.is_in_doubt(self) -> Bool {
  (@line is none and @heading is some(:passed(_))) or @lone_word is some(:month(_))
}

// The dates that are in force, and the items that gave them.
data Above {
  heading: Heading? = none,
  heading_at: Int = 0,
  line: Text? = none,
  day: Text? = none,
  line_at: Int = 0,  // That of the line or the day.
}

fn Above.end_line(edit self) {
  @line = none
  @day = none
}

type Outline {
  issue_date: PageDate?,
  own_date: Int?,  // The item that gives a sheet its date.
  part: Part = Part {},
  above: Above = Above {},
  above_diary: Above = Above {},       // It's set aside until the diary ends.
  lone_word: (LoneWord, Int)? = none,  // With the item that gave it.
  keeps_line: Bool = false,            // The open entry's titles don't end the dated line.
}

// Returns a setting for each item.
pub fn settings(items: [Item], uses: [Use], parts: [Part], page: PageFacts) -> List<Setting> {
  require uses.size == items.size and parts.size == items.size

  var outline = Outline {
    issue_date: page.issue_date(),
    own_date: if page.kind is :news { own_dates.own_date(items) } else { none },
  }

  var found = List<Setting>()
  for at, use in uses { found.push(outline.step(items, at, use, parts[at])) }
  found
}

// Whether an item is plain text, with nothing before it that ends the reach of a date.
spec fn follows_on(item: Item, use: Use, part: Part, before: Part) -> Bool {
  item.rank == plain_rank
    and not item.is_dateline
    and item.block.gap is not :rule
    and use is :starts_entry(_) | :continues_entry
    and part.diary == before.diary
    and part.is_in_table == before.is_in_table
    and not part.resumes_news
}

fn Outline.step(edit self, items: [Item], at: Int, use: Use, part: Part) -> Setting {
  require 0 <= at < items.size

  // A date heading is in force from here on, unless it's the date of an issue.
  claim if use == :omitted(:page_date) and is_date(items[at]) returns true {
    @above.line is none
      and @above.heading
        == if @is_issue(items[at].line, at) { :issue } else { :over(items[at].line.text) }
  }

  // Outside news, so is the date that begins a line.
  claim if items[at].rank == plain_rank
      and not (items[at].is_dateline or part.is_news)
      and items[at].line.opening_dates() returns some(date) {
    @above.line == date
  }

  // Plain text stands under the dates that are in force, and leaves them so.
  claim if follows_on(items[at], use, part, old @part)
      and items[at].line.starts_with_day() returns false {
    result.heading == (old @above).heading
      and result.line == (old @above).line
      and @above == old @above
  }

  item = items[at]
  @enter(part)
  is_rule = item.block.gap is :rule or use == :omitted(:decoration)
  if is_rule or item.line.starts_with_day() { @above.end_line() }
  if use is not :continues_entry {
    @keeps_line = use is :starts_entry(entry) and entry.keeps_dated_line
  }

  if (is_title(items, at) and not @keeps_line) or use == :omitted(:page_date) {
    @close_above(items, at)
  }

  if is_rule or @ends_lone_word(items, at) { @lone_word = none }
  setting = Setting {
    is_news: part.is_news,
    is_diary: part.is_diary,
    is_in_news_diary: part.is_diary and part.diary is not none,
    heading: @above.heading,
    line: @above.line,
    day: @above.day,
    lone_word: @lone_word_in_force(),
  }

  @open_below(items, at, use)
  if lone_word_of(item, part) is some(word) { @lone_word = (word, at) }
  setting
}

fn lone_word_of(item: Item, part: Part) -> LoneWord? {
  if item.is_dateline { return none }
  if part.is_news and item.line.lone_weekday() is not none { return :weekday }
  if part.is_diary { :month(try item.line.lone_month()) } else { none }
}

// One that's a heading itself reaches over lesser headings.
fn Outline.ends_lone_word(self, items: [Item], at: Int) -> Bool {
  (item, first) = (items[at], items[(@lone_word else return false).1])
  item.is_dateline
    or lone_word_of(item, @part) is not none
    or (is_title(items, at) and item.rank <= first.rank)
    or item.block.is_past_table_of(first.block)
}

// A month says no more than a nearer dated line does.
fn Outline.lone_word_in_force(self) -> LoneWord? {
  (word, at) = try @lone_word
  applies = match word {
    :weekday => @part.is_news
    :month(_) => @part.is_diary and (@above.line is none or @above.line_at < at)
  }

  if applies { word } else { none }
}

fn Outline.enter(edit self, part: Part) {
  if @part.is_in_table and not part.is_in_table { @above.end_line() }
  if part.resumes_news { @above = @above_diary }
  if part.diary is not none and part.diary != @part.diary {
    @above_diary = replace(edit @above, Above {})
  }

  @part = part
}

// Ends whatever a title or a dateline is too prominent to stand under.
fn Outline.close_above(edit self, items: [Item], at: Int) {
  (rank, is_dateline) = (items[at].rank, items[at].is_dateline)
  if rank <= items[@above.line_at].rank { @above.end_line() }

  some(:over(text) | :passed(text)) = @above.heading else return
  if is_dateline or stands_under(items, at, @above.heading_at) { return }
  date_rank = items[@above.heading_at].rank
  @above.heading = if rank < date_rank < plain_rank { none } else { :passed(text) }
}

fn Outline.open_below(edit self, items: [Item], at: Int, use: Use) {
  item = items[at]
  is_dateline = is_date(item)

  // The first date on a page is often cut into the entry that the page's own title begins.
  heads_title = at + 1 < items.size and items[at + 1].rank >= item.rank and is_title(items, at + 1)
  if is_dateline and (use == :omitted(:page_date) or heads_title) {
    @above.heading = if @is_issue(item.line, at) { :issue } else { :over(item.line.text) }
    @above.heading_at = at
    @above.end_line()
  } else if is_date_heading(item) {
    if not @is_issue(item.line, at) { @open_line(items, at) }
  } else if item.line.starts_with_date() and not @part.is_news {
    @open_line(items, at)
  } else if item.line.starts_with_day() and not @part.is_news {
    @above.day = item.line.opening_day()
    @above.line_at = at
  }
}

fn Outline.open_line(edit self, items: [Item], at: Int) {
  line = items[at].line
  @above.line = line.opening_dates() else line.text
  @above.line_at = at
  if @above.heading != :issue and items[at].rank <= items[@above.heading_at].rank {
    @above.heading = none
  }
}

// In news, a month or a year alone names an issue too.
fn Outline.is_issue(self, line: Line, at: Int) -> Bool {
  (@part.diary is none and (at == @own_date or line.restates(@issue_date)))
    or line.names_issue()
    or (line.dates.is_empty() and @part.is_news)
}
