// Follows the dates that are in force as a page is cut. Cutting says what each block is, and only
// this module says where a date's reach begins and ends.
import ./contexts { Dateline, Heading, Issue, LoneWord, Setting }
import ./headings { has_own_words, names_issue, names_news_or_diary }
import ./layout {
  Item, bold_rank, is_date, is_date_heading, is_dated_story, is_sunday, is_title, plain_rank,
  stands_under, states_year,
}
import ./lines { Line }
import ./own_dates
import ./page_facts { PageFacts }
import ./sections { Part }
import ./stamps { stamp_of }
import ./years { PageDate }

// What cutting made of an item.
pub table Purpose | starts_entry: Bool | only_dates: Bool {
  last_change     | false              | true
  dateline        | false              | true
  decoration      | false              | false
  label           | false              | false
  title           | true               | false
  listed_title    | true               | false  // It's on the day of a diary's dated line.
  first_text      | true               | false
  continuation    | false              | false
}

// The dates that are in force, and the items that gave them. Setting says what each is.
data InForce {
  anchor: PageDate?,
  issue: Issue? = none,
  dateline: Dateline? = none,
  dateline_at: Int? = none,  // It outlasts the dateline, as the model for the next one's style.
  heading: Heading? = none,
  heading_at: Int = 0,
  line: Text? = none,
  day: Text? = none,
  line_at: Int = 0,  // That of the line or the day.
}

fn InForce.end_line(edit self) {
  @line = none
  @day = none
}

// A diary's dated line that begins an entry opens a listing: the entries after it are on its day,
// even those with a bold title and a time. It holds no date, and only keeps those titles from
// ending `InForce.line`.
type Listing =
  | closed
  | open
  | in_title(Int)  // It's open, and its last entry began with the title at this position.

pub type Outline {
  page: PageFacts,
  own_date: Int?,   // The item that gives a sheet its date.
  is_weekly: Bool,  // All of the page's datelines are Sundays.
  pub readonly part: Part = Part {},
  above: InForce,
  above_diary: InForce,                // It's set aside until the diary ends.
  lone_word: (LoneWord, Int)? = none,  // With the item that gave it.
  listing: Listing = :closed,
  is_in_listed_entry: Bool = false,  // Such an entry may go on after its listing has closed.
}

pub fn Outline.new(items: [Item], page: PageFacts) -> Outline {
  claim result.anchor() == page.anchor()

  above = InForce { anchor: page.anchor() }
  Outline {
    page,
    own_date: if page.kind is :news { own_dates.own_date(items) } else { none },
    is_weekly: items.all(item => {
      not item.is_dateline
        or item.line.dates.is_empty()
        or (item.line.page_date() is some(:day(day)) and day.weekday() == 7)
    }),
    above,
    above_diary: above,
  }
}

pub fn Outline.anchor(self) -> PageDate? { @above.anchor }

// The position of the last dateline, even if its reach has ended.
pub fn Outline.last_dateline(self) -> Int? { @above.dateline_at }

// Whether an item has the style of the last dateline, and states a year only if that did.
pub fn Outline.is_like_last_dateline(self, items: [Item], at: Int) -> Bool {
  last = items[@above.dateline_at else return false]
  last.rank == items[at].rank and states_year(last) == states_year(items[at])
}

pub fn Outline.has_dateline(self) -> Bool { @above.dateline is not none }

pub fn Outline.is_under_one_day(self) -> Bool { @above.dateline?.is_of_issue == false }

pub fn Outline.is_in_dated_diary(self) -> Bool { @above.issue is not none }

// Whether the dateline heads a week's notices.
pub fn Outline.is_in_notices(self) -> Bool {
  @above.dateline?.is_of_issue == true and @page.genre is :ordinary
}

// Whether an item is still in the listing of a diary's dated line.
pub fn Outline.lists(self, items: [Item], at: Int) -> Bool {
  item = items[at]
  match @listing {
    :closed => false
    :in_title(title) if at == title + 1 => true
    :open | :in_title(_) => @part.is_diary
      and not (is_other_day(item) or item.block.gap is :rule or item.line.is_decoration())
  }
}

// Whether an item ends the day of a listed title, and so its entry.
pub fn Outline.ends_listed_title(self, items: [Item], at: Int) -> Bool {
  @listing is :in_title(title) and at > title + 1 and is_other_day(items[at])
}

fn is_other_day(item: Item) -> Bool {
  item.is_dateline or item.line.starts_with_day() or item.line.lone_month() is not none
}

// Moves on to the next item's part. The dates above a diary are set aside for as long as it lasts.
pub fn Outline.enter(edit self, items: [Item], part: Part) {
  claim @part == part

  // The dates stay in force, unless a diary or a table begins or ends.
  claim if part.diary == (old @part).diary
      and part.is_in_table == (old @part).is_in_table
      and not part.resumes_news {
    @above == old @above
  }

  before = replace(edit @part, part)
  if before.is_in_table and not part.is_in_table { @above.end_line() }
  if part.diary == before.diary { return }
  @above.issue = none
  if part.resumes_news { @above = @above_diary }

  diary = part.diary else return
  anchor = copy @above.anchor
  @above_diary = replace(edit @above, InForce { anchor })
  if diary.issue is some(issue) {
    @above.issue = Issue { text: items[issue].line.text, anchor }
    @above.anchor = items[issue].line.page_date() else anchor
  }
}

// Whether an item is plain text, with nothing before it that ends the reach of a date.
spec fn follows_on(item: Item, purpose: Purpose) -> Bool {
  item.rank == plain_rank
    and not item.is_dateline
    and item.block.gap is not :rule
    and purpose is :title | :listed_title | :first_text | :continuation
}

// Ends the dates that an item ends, and opens any that it gives. Returns those that it stands
// under.
pub fn Outline.step(edit self, items: [Item], at: Int, purpose: Purpose) -> Setting {
  require 0 <= at < items.size

  // A date heading is in force from here on, unless it's the date of an issue.
  claim if purpose is :last_change | :dateline and is_date(items[at]) returns true {
    @above.line is none
      and @above.heading
        == if @says_when_announced(items[at].line, at) {
          :issue
        } else {
          :over(items[at].line.text)
        }
  }

  // Outside news, so is the date that begins a line.
  claim if items[at].rank == plain_rank
      and not (items[at].is_dateline or (old @part).is_news)
      and items[at].line.opening_dates() returns some(date) {
    @above.line == date
  }

  // Plain text stands under the dates that are in force, and leaves them so.
  claim if follows_on(items[at], purpose) and items[at].line.starts_with_day() returns false {
    result.heading == (old @above).heading
      and result.line == (old @above).line
      and @above == old @above
  }

  // Only a dateline that states its year changes the date that years are filled in by.
  claim result.anchor == old @anchor()
  claim if purpose is not :dateline { @anchor() == old @anchor() }
  claim if purpose is :dateline and items[at].line.page_date() returns date {
    @anchor() == (date else old @anchor())
  }

  item = items[at]
  @follow_listing(items, at, purpose)
  is_rule = item.block.gap is :rule or purpose is :decoration
  if is_rule or item.line.starts_with_day() { @above.end_line() }
  if (is_title(items, at) and not @is_in_listed_entry) or purpose.only_dates {
    @close_above(items, at)
  }

  if @ends_dateline(items, at, purpose) { @above.dateline = none }
  if is_rule or @ends_lone_word(items, at) { @lone_word = none }

  setting = @setting(items, at)
  if purpose is :dateline { @open_dateline(item, at) }
  @open_below(items, at, purpose)
  if lone_word_of(item, @part) is some(word) { @lone_word = (word, at) }
  setting
}

fn Outline.setting(self, items: [Item], at: Int) -> Setting {
  Setting {
    is_news: @part.is_news,
    is_diary: @part.is_diary,
    is_in_news_diary: @part.is_diary and @part.diary is not none,
    anchor: @above.anchor,
    issue: @above.issue,
    dateline: @above.dateline,
    heading: @above.heading,
    line: @above.line,
    day: @above.day,
    lone_word: @lone_word_in_force(),
    doubtful_sunday: @doubtful_sunday(items, at),
  }
}

fn Outline.follow_listing(edit self, items: [Item], at: Int, purpose: Purpose) {
  opens = purpose.starts_entry and @part.is_diary and is_dated_line(items[at])
  @listing = match purpose {
    :listed_title => :in_title(at)
    :title => if opens { :open } else { :closed }
    :first_text => if opens or @lists(items, at) { :open } else { :closed }
    :continuation | :last_change => if @lists(items, at) { @listing } else { :closed }
    :dateline | :decoration | :label => :closed
  }

  if purpose is not :continuation {
    @is_in_listed_entry = purpose.starts_entry and @listing is not :closed
  }
}

// A line or a row that begins with a date, and is no heading.
fn is_dated_line(item: Item) -> Bool { item.line.starts_with_date() and not is_date_heading(item) }

fn Outline.open_dateline(edit self, item: Item, at: Int) {
  line = item.line
  is_posting = stamp_of(line) is not none
  is_on_sunday =
    @is_weekly or @part.heads_week or line.dates.any(mention => mention.written.weekday == 7)
  says_news_or_week = names_news_or_diary(line) or line.has_word(word => word == "week")
  @above.dateline = Dateline {
    text: line.text,
    is_of_issue: not is_posting
      and (is_on_sunday or says_news_or_week or line.dates.is_empty() or line.restates(@page.date)),
    is_of_week: @part.heads_week,
    is_title: @page.genre is not :ordinary
      and not (is_posting or @part.is_diary or line.dates.is_empty())
      and item.rank < plain_rank
      and has_own_words(line),
  }

  @above.dateline_at = at
  @above.anchor = line.page_date() else @above.anchor
}

// A dateline that's a heading gives way to a line in its style such as "20 April 2014 - Easter
// flowers". Unless it heads a week's notices, it also ends at a more prominent title.
fn Outline.ends_dateline(self, items: [Item], at: Int, purpose: Purpose) -> Bool {
  last = @above.dateline_at else return false
  (item, rank) = (items[at], items[last].rank)
  if at <= last + 1 or rank >= plain_rank { return false }
  if item.rank < rank { return purpose is :label | :title and not @is_in_notices() }
  item.rank == rank
    and is_dated_story(item)
    and not item.is_dateline
    and stamp_of(item.line) is none
}

// A diary only ends at a date that's more prominent than its heading. So a Sunday in the style of
// its week's date may really be the next week's, and the events under it that week's notices.
fn Outline.doubtful_sunday(self, items: [Item], at: Int) -> Text? {
  (item, week) = (items[at], items[try @part.diary?.issue])
  is_day = item.rank <= min(week.rank, bold_rank) and item.line.starts_with_date()
  day = if is_day { item } else { items[try @above.dateline_at] }
  is_like_week =
    day.rank == week.rank and day.line.times.is_empty() and not week.line.dates.is_empty()
  if (is_day or @has_dateline()) and is_like_week and is_sunday(day) { day.line.text } else { none }
}

// Ends whatever a title or a dateline is too prominent to stand under.
fn Outline.close_above(edit self, items: [Item], at: Int) {
  (rank, is_dateline) = (items[at].rank, items[at].is_dateline)
  if rank <= items[@above.line_at].rank { @above.end_line() }

  some(:over(text) | :passed(text)) = @above.heading else return
  if is_dateline or stands_under(items, at, @above.heading_at) { return }
  date_rank = items[@above.heading_at].rank
  @above.heading = if rank < date_rank < plain_rank { none } else { :passed(text) }
}

fn Outline.open_below(edit self, items: [Item], at: Int, purpose: Purpose) {
  item = items[at]
  is_dateline = is_date(item)

  // The first date on a page is often cut into the entry that the page's own title begins.
  heads_title = at + 1 < items.size and items[at + 1].rank >= item.rank and is_title(items, at + 1)
  if is_dateline and (purpose.only_dates or heads_title) {
    @above.heading = if @says_when_announced(item.line, at) {
      :issue
    } else {
      :over(item.line.text)
    }

    @above.heading_at = at
    @above.end_line()
  } else if is_date_heading(item) {
    if not @says_when_announced(item.line, at) { @open_line(items, at) }
  } else if item.line.starts_with_date() and not @part.is_news {
    @open_line(items, at)
  } else if item.line.starts_with_day() and not @part.is_news {
    @above.day = item.line.opening_day()
    @above.line_at = at
  }
}

fn Outline.open_line(edit self, items: [Item], at: Int) {
  line = items[at].line
  @above.line = line.opening_dates() else line.text
  @above.line_at = at
  if @above.heading != :issue and items[at].rank <= items[@above.heading_at].rank {
    @above.heading = none
  }
}

// Whether a date heading is the page's own or an issue's. In news, so is a month or a year alone.
fn Outline.says_when_announced(self, line: Line, at: Int) -> Bool {
  (@part.diary is none and (at == @own_date or line.restates(@page.issue_date())))
    or names_issue(line)
    or (line.dates.is_empty() and @part.is_news)
}

fn lone_word_of(item: Item, part: Part) -> LoneWord? {
  if item.is_dateline { return none }
  if part.is_news and item.line.lone_weekday() is not none { return :weekday }
  if part.is_diary { :month(try item.line.lone_month()) } else { none }
}

// One that's a heading itself reaches over lesser headings.
fn Outline.ends_lone_word(self, items: [Item], at: Int) -> Bool {
  (item, first) = (items[at], items[(@lone_word else return false).1])
  item.is_dateline
    or lone_word_of(item, @part) is not none
    or (is_title(items, at) and item.rank <= first.rank)
    or item.block.is_past_table_of(first.block)
}

// A month says no more than a nearer dated line does.
fn Outline.lone_word_in_force(self) -> LoneWord? {
  (word, at) = try @lone_word
  applies = match word {
    :weekday => @part.is_news
    :month(_) => @part.is_diary and (@above.line is none or @above.line_at < at)
  }

  if applies { word } else { none }
}
