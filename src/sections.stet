// Follows a page's headings, to find which of its parts are news and which are diaries. It
// dates no entry, which is the outline's job. It only looks at date headings to tell where a diary
// begins and ends, and which issue it's in. That comes before cutting, as it may make a dateline of
// an earlier line.
import time
import ./headings { has_own_words, heads_diary, heads_news, is_day_after, is_day_from }
import ./labels
import ./layout {
  Item, bold_rank, is_date, is_date_heading, is_sunday, is_title, plain_rank, states_year,
  weekday_of,
}
import ./own_dates
import ./page_facts { PageFacts, PageKind }
import ./wording { names_diary }
import ./years { PageDate }

// A diary in news, which the date above it is no day of. Its fields are positions of items.
pub data Diary {
  first: Int,
  issue: Int?,  // The date of the sheet or the week that it's in.
}

// What an item is part of. A heading is part of the section that it opens.
pub data Part {
  is_news: Bool = false,
  is_diary: Bool = false,
  is_in_table: Bool = false,
  is_dateline: Bool = false,  // It's cut as one, which depends on where it stands.
  diary: Diary? = none,
  heads_week: Bool = false,    // It's the Sunday of a sheet, or of a week that has a diary.
  resumes_news: Bool = false,  // A diary has just ended, and the date above it holds again.
}

// A part of the page that's called news, or a diary.
data Section { heading: Int, rank: Int, is_news: Bool, is_diary: Bool }

data PossibleIssue { at: Int, is_in_news: Bool }

type Walk {
  kind: PageKind,
  issue_date: PageDate?,
  top: Int?,
  own_date: Int?,
  sections: List<Section> = [],
  is_in_table: Bool = false,  // It's a sheet's table of dates, which may have no heading.
  // The last date heading outside `diary`, and the more prominent ones above.
  possible_issues: List<PossibleIssue> = [],
  diary: Diary? = none,
  day: Int? = none,  // The last date heading inside `diary`, whose titles don't end it.
}

// Returns a part for each item.
pub fn parts(items: [Item], page: PageFacts) -> List<Part> {
  var walk = Walk {
    kind: page.kind,
    top: layout.top_of(items),
    issue_date: page.issue_date(),
    own_date: match page.kind {
      :news => own_dates.own_date(items)
      :mixed => own_dates.sunday_over_diary(items, page.issue_date())
      else => none
    },
  }

  var found = List<Part>()
  for at in 0..items.size {
    part = walk.step(items, at)
    if part.diary?.issue is some(issue) { found[issue].heads_week = is_sunday(items[issue]) }
    found.push(part)
  }

  found
}

// A week's date is cut as a dateline whatever its name, unless it's the title of one paragraph.
// `sheet_date` is one even then.
pub fn mark_weeks(edit all: [Part], items: [Item], sheet_date: Int?) {
  for at in Set.of(all.filter_map(part => part.diary?.issue)) {
    item = items[at]
    if all[at].heads_week and not headings.is_dateline(item.line) and at != sheet_date {
      all[at].is_dateline =
        (item.is_dateline or layout.is_dated_story(item)) and not heads_one_paragraph(items, at)
    }
  }
}

fn Walk.step(edit self, items: [Item], at: Int) -> Part {
  item = items[at]
  @close_above(items, at)
  is_in_news = @is_news()
  @open_below(items, at)

  var part = Part { is_news: @is_news(), is_diary: @is_diary(), is_in_table: @is_in_table }
  if @diary is some(diary) and not @lasts(items, at, diary) {
    is_like_issue = diary.issue is some(issue) and items[issue].rank == item.rank
    part.heads_week = is_like_issue and is_date(item) and is_sunday(item)
    part.resumes_news = @end_diary(items, at)
  }

  if @diary is none and @kind is not :diary { @begin_diary(items, at, is_in_news) }
  part.diary = @diary
  if at == 0 and @is_own_sunday(items, at) { part.heads_week = true }

  is_event = at > 0 and part.is_diary and is_date(item) and @is_lone_feast(items, at)
  part.is_dateline = item.is_dateline and not is_event
  if is_date_heading(item) and not is_event { @note_date(items, at) }
  part
}

// Whether it's the sheet's own date and a Sunday. A sheet may be filed a few days before that.
fn Walk.is_own_sunday(self, items: [Item], at: Int) -> Bool {
  if at != @own_date or not is_date(items[at]) or not is_sunday(items[at]) { return false }
  some(:day(filed)) = @issue_date else return true
  years.read(items[at].line.dates[0].written, @issue_date).date() is some(sunday)
    and time.days_between(filed, sunday) < 7
}

fn heads_one_paragraph(items: [Item], at: Int) -> Bool {
  items[at + 1..].find_where(item => item.rank < plain_rank) == 1
}

fn Walk.is_news(self) -> Bool {
  not @is_in_table and (@sections.last()?.is_news else (@kind == :news))
}

fn Walk.is_diary(self) -> Bool {
  @is_in_table or (@sections.last()?.is_diary else (@kind == :diary))
}

// In a diary, "1 December - Advent Sunday" is an event, unless something is listed under it.
fn Walk.is_lone_feast(self, items: [Item], at: Int) -> Bool {
  line = items[at].line
  if not (line.starts_with_date() and has_own_words(line)) { return false }
  next = items.get(at + 1) else return true
  next.is_dateline
    or next.line.starts_with_date()
    or (next.rank < bold_rank and @sections.last() is some(diary) and next.rank <= diary.rank)
}

// Ends the sections that a title or a dateline is too prominent to stand in.
fn Walk.close_above(edit self, items: [Item], at: Int) {
  item = items[at]
  if item.block.cell_count == 0 { @is_in_table = false }
  if not is_title(items, at) and not item.is_dateline { return }

  // The titles under a diary's day may be as prominent as the diary's own heading.
  if @day is some(day) and is_title_of_day(items, at, day) and @is_sure_day(items, day) { return }
  @sections.retain(
    section => section.rank < item.rank or (section.rank == item.rank and item.is_dateline)
  )
}

fn is_title_of_day(items: [Item], at: Int, day: Int) -> Bool {
  line = items[at].line
  layout.stands_under(items, at, day)
    and not (is_date_heading(items[at]) or heads_news(line) or heads_diary(line))
}

// Whether a date in the diary is surely one of its days. An earlier one that states its year may
// begin a story, and so may any if the diary has no date to compare it with.
fn Walk.is_sure_day(self, items: [Item], day: Int) -> Bool {
  stated = if @diary?.issue is some(issue) { items[issue].line.page_date() } else { none }
  issued = stated else @issue_date
  issued is some(:day(_))
    and (is_day_from(items[day].line, issued) or not states_year(items[day]))
    and not @may_be_next_week(items, day)
}

fn Walk.open_below(edit self, items: [Item], at: Int) {
  item = items[at]
  if (item.rank < plain_rank or is_date(item))
      and (heads_news(item.line) or heads_diary(item.line))
      and heads_section(items, at) {
    @sections.retain(outer => outer.rank < item.rank)

    // "This week" may be the head of the whole sheet.
    heads_sheet = @own_date is some(own)
      and (at == own or at == 0)
      and items[own].line.dates.size == 1
      and not names_diary(item.line)
    is_news = heads_news(item.line)
    @sections.push(Section {
      heading: at,
      rank: item.rank,
      is_news,
      is_diary: not (is_news or heads_sheet),
    })
  }

  if @is_news() and @starts_table(items, at) { @is_in_table = true }
}

// Whether a line heads what follows it, and isn't only the title of one entry.
fn heads_section(items: [Item], at: Int) -> Bool {
  item = items[at]
  heads_date = items.get(at + 1) is some(next)
    and ((item.rank < next.rank < plain_rank and is_date(next))
      or (heads_diary(item.line) and item.rank < next.rank and next.line.starts_with_date()))
  is_date(item) or heads_date or (is_title(items, at) and labels.is_label(items, at))
}

// A sheet that's laid out as a table may have its own date in the first row.
fn Walk.starts_table(self, items: [Item], at: Int) -> Bool {
  row = items[at]
  is_sheet = @issue_date is some(:day(_)) or @own_date is not none
  is_banner = at == @top and row.line.restates(@issue_date) and row.line.times.is_empty()
  is_dated = row.line.starts_with_date()
    and (not is_date_heading(row) or (at != @top and @is_lone_feast(items, at)))
  is_sheet and row.block.cell_count > 1 and is_dated and not is_banner
}

fn Walk.note_date(edit self, items: [Item], at: Int) {
  if @diary is some(diary) {
    if is_date(items[at]) and at > diary.first { @day = at }
    return
  }

  @possible_issues.retain(date => items[date.at].rank < items[at].rank)
  @possible_issues.push(PossibleIssue { at, is_in_news: @is_news() or at == @own_date })
}

// Whether a diary's section or its table is still open. "Notices for 6 October" ends any diary.
fn Walk.lasts(self, items: [Item], at: Int, diary: Diary) -> Bool {
  if is_date(items[at]) and heads_news(items[at].line) { return false }
  (@is_in_table and items[diary.first].line.starts_with_date())
    or @sections.any(section => section.heading == diary.first)
}

// Returns whether the date above the diary holds again. It doesn't if the diary's last date may
// really be that of the next week or story.
fn Walk.end_diary(edit self, items: [Item], at: Int) -> Bool {
  @diary = none
  day = @day.take() else return true
  if not @may_be_next_week(items, day) and not is_title_of_day(items, at, day) { return true }
  @note_date(items, day)
  false
}

// If the weeks' dates are no more prominent than "Diary", the next looks like one of its days.
fn Walk.may_be_next_week(self, items: [Item], day: Int) -> Bool {
  last = items[@possible_issues.last()?.at else return false]
  items[day].rank == last.rank
    and states_year(items[day]) == states_year(last)
    and weekday_of(items[day]) == weekday_of(last)
    and not is_day_from(items[day].line, @issue_date)
}

fn Walk.begin_diary(edit self, items: [Item], at: Int, is_in_news: Bool) {
  item = items[at]
  is_heading = @sections.last() is some(last) and last.heading == at and last.is_diary
  if not (is_heading or @is_in_table) { return }
  if not is_in_news and @possible_issues.last()?.is_in_news != true { return }

  // A list of events under one day stays on that day.
  over = @possible_issues.last_where(
    date => items[date.at].rank < item.rank and not items[date.at].line.dates.is_empty()
  )
  if over is some(date) and not @is_issue_of_diary(items, date, item.rank, is_in_news) { return }

  issue =
    @possible_issues.last_where(date => @is_issue_of_diary(items, date, item.rank, is_in_news))
  @diary = Diary { first: at, issue: issue?.at }
}

// Whether a date above a diary, whose heading has this rank, is that of its sheet or its week.
fn Walk.is_issue_of_diary(
  self,
  items: [Item],
  date: PossibleIssue,
  rank: Int,
  is_in_news: Bool,
) -> Bool {
  item = items[date.at]
  if not date.is_in_news { return false }

  // In a dated sheet, a later date is otherwise a day that the sheet looks ahead to.
  if is_day_after(item.line, @issue_date, anchor: @issue_date) {
    is_like_own = @own_date is some(own) and items[own].rank == item.rank and states_year(item)
    is_over = item.rank < rank and not @is_in_table
    return @is_own_sunday(items, date.at)
      or (is_sunday(item) and is_over and (is_date(item) or is_like_own))
  }

  is_news_or_sunday =
    heads_news(item.line) or (is_sunday(item) and @issue_date is not some(:day(_)))
  item.rank < rank or date.at == @own_date or (is_in_news and is_news_or_sunday)
}
