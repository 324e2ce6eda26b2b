// Finds the head of a weekly sheet: the lines at its top that only name and date it. If one were
// cut as a title, the notices under it would run together, and their repeats wouldn't be seen.
//
// A page about one event, or one story, may begin in the same way. So the other pages decide.
// A sheet with a diary also shows its date by itself, which `own_dates.sunday_over_diary` finds.
import time { Date }
import ./blocks { Block }
import ./dates { Order }
import ./headings { has_only_season_words, heads_diary, heads_news }
import ./layout { Item, plain_rank, rank_of, states_year }
import ./lines { Line }
import ./own_dates
import ./page_facts { PageFacts }
import ./stamps { stamp_of }
import ./tokens
import ./wording { is_generic, names_diary }
import ./years { PageDate, WrittenDate }

// A page without its furniture.
pub data Content { path: Text, blocks: List<Block>, facts: PageFacts }

// Its fields are positions in the page's content.
pub data Head { names: List<Int> = [], date: Int? = none }

// How a page begins, if it may be the sheet of one day.
data Opening {
  day: WrittenDate,
  head: Head = Head {},
  is_sunday: Bool = false,
  is_feast: Bool = false,
  is_like_event: Bool = false,
}

// The days on whose pages each text stands.
type Repeats { days: Map<Text, Set<WrittenDate>> = Map() }

// Returns a head for each page that's a sheet.
pub fn heads(pages: [Content], order: Order?) -> List<Head?> {
  openings = pages.map(page => opening_of(page, order))
  var repeats = Repeats {}, series = Map<List<Text>, List<Int>>()
  for at, page in pages {
    opening = openings[at] else continue
    repeats.add(page.blocks, opening.day)
    series.get_or_insert(series_of(page.path), []).push(at)
  }

  var found: List<Head?> = List.filled(pages.size, none)
  for _, members in series {
    sure = Set.of(
      members.filter(
        at => openings[at] is some(opening) and is_sheet(pages[at], opening, members.size, repeats)
      )
    )

    // In a week when nothing was repeated, a sheet is known by those that are named like it.
    for at in members {
      if openings[at] is some(opening) and (sure.has(at) or 2 * sure.size >= members.size) {
        found[at] = with_last_names(opening.head, pages[at].blocks, repeats)
      }
    }
  }

  found
}

fn is_sheet(page: Content, opening: Opening, series_size: Int, repeats: Repeats) -> Bool {
  if is_prose(page.blocks) { return false }
  is_dated = page.facts.issue_date() is some(:day(_))
  if opening.is_feast and (is_dated or (series_size > 1 and not opening.is_like_event)) {
    return true
  }

  opening.is_sunday
    and (opening.is_feast or not opening.is_like_event)
    and page.blocks.any(block => repeats.is_repeated_notice(block))
}

const longest_usual_notice = 400  // In bytes.

// Sermons and letters may not say that they are. They're dated on Sundays too, and may all end in
// the same words.
fn is_prose(blocks: [Block]) -> Bool {
  sizes = blocks.filter(block => rank_of(block) == plain_rank).map(block => block.text().size)
  2 * sizes.count(size => size > longest_usual_notice) > sizes.size
}

// Adds the names that stand under a sheet's date, or open a sheet that only its file dates.
fn with_last_names(take head: Head, blocks: [Block], repeats: Repeats) -> Head {
  top = layout.items_of(blocks.first_items(longest_head), none)
  for at in (head.date else -1) + 1..top.size {
    if top[at].rank == plain_rank or heads_diary(top[at].line) { break }
    if is_generic(top[at].line) or heads_news(top[at].line) { continue }
    if not hides_repeat(top[at], blocks[at + 1..], repeats) { break }
    head.names.push(at)
  }

  head
}

// Such a name looks just like the title of the first notice. It's only taken for a name if that
// would keep something under it from being merged.
fn hides_repeat(title: Item, body: [Block], repeats: Repeats) -> Bool {
  line = title.line
  is_feast = headings.names_feast(line)
  may_be_name = is_feast or (title.rank <= 2 and not wording.names_gathering(line))
  if not (may_be_name and line.dates.is_empty() and line.times.is_empty()) { return false }
  if has_peer(title, body) { return false }

  under = body[..body.find_where(block => ends_reach(title, block)) else body.size]
  titled = repeats.days_of(title.block)
  repeated = under.filter(block => repeats.is_repeated_notice(block))
  if repeated.any(block => not titled.has_all(repeats.days_of(block))) { return true }

  // "St Mary's" may be on every sheet, over different notices.
  is_feast and not repeated.is_empty() and under.any(block => repeats.days_of(block) != titled)
}

fn ends_reach(title: Item, block: Block) -> Bool {
  rank = rank_of(block)
  rank <= title.rank or (rank < plain_rank and heads_diary(lines.parse(block.text(), none)))
}

// The words of a path. Only its figures and its month differ among a run of sheets.
fn series_of(path: Str) -> List<Text> {
  all = tokens.split(path.cut_last('.').0.upper_ascii())
  var words = List<Text>()
  for at, token in all {
    is_dating = tokens.month_at(all, at) is not none or tokens.is_ordinal_suffix(token.text)
    if token.kind is :word and not is_dating { words.push(token.text) }
  }

  words
}

fn key_of(block: Block) -> Text { block.text().lower_ascii().trim_chars(sentence_ends) }

const sentence_ends = ascii_set(".!")

fn Repeats.add(edit self, blocks: [Block], day: WrittenDate) {
  for block in blocks { @days.get_or_insert(key_of(block), Set()).add(day) }
}

fn Repeats.days_of(self, block: Block) -> read Set<WrittenDate> { @days[key_of(block)] }

// "Evensong at 6pm" on the pages of two Sundays may be two events, and so shows nothing. Nor does
// one word, such as "Amen".
fn Repeats.is_repeated_notice(self, block: Block) -> Bool {
  if rank_of(block) < plain_rank or @days_of(block).size == 1 { return false }
  line = lines.parse(block.text(), none)
  line.other_words().size > 1 and not has_time_but_no_day(line)
}

// Whether the line has a time, and leaves its day to whatever stands above it.
fn has_time_but_no_day(line: Line) -> Bool {
  not line.times.is_empty()
    and line.dates.is_empty()
    and not wording.recurs(line)
    and not wording.has_relative_day(line, is_recurring: false)
}

pub const longest_head = 4  // In blocks, as with "Notices", a church, a feast and a date.

fn opening_of(page: Content, order: Order?) -> Opening? {
  top = layout.items_of(page.blocks.first_items(longest_head), order)

  // One day's services aren't repeats of another's.
  lists_services = series_of(page.path).has("services")
    or (top.first() is some(title)
      and title.line.has_word(word => word == "services")
      and not heads_news(title.line))
  if page.facts.kind is :diary or lists_services { return none }
  if top.find_where(item => not item.line.dates.is_empty()) is some(date)
      and opening_at(page, top[..=date]) is some(opening) {
    return opening
  }

  some(:day(filed)) = page.facts.issue_date() else return none
  Opening { day: day_of(filed), is_sunday: filed.weekday() == 7 }
}

// The opening of a page whose first items are `top`, if the last of those may be a sheet's date.
fn opening_at(page: Content, top: [Item]) -> Opening? {
  (date, body) = (top.size - 1, page.blocks[top.size..])
  day = try sheet_day(top[date], page.facts.issue_date())
  is_dated = page.facts.issue_date() is some(:day(_))
  if not is_dated and has_like_date(top[date], body) { return none }

  var names = List<Int>()
  for at, item in top {
    is_month = at < date and item.is_dateline
    if is_month or names_diary(item.line) or not item.line.times.is_empty() { return none }
    is_label = is_generic(item.line) or (at == 0 and heads_news(item.line))
    if is_label or item.is_dateline { continue }
    if not may_name_sheet(top, at, body) { return none }
    if at < date { names.push(at) }
  }

  Opening {
    day,
    head: Head { names, date },
    is_sunday: day.weekday == 7,
    is_feast: top.any(item => headings.names_feast(item.line)),
    is_like_event: is_like_event(page.path, top, body),
  }
}

// A page that's filed as "week15" or "2019-09-15" has to look more like one event than others do.
fn is_like_event(path: Str, top: [Item], body: [Block]) -> Bool {
  is_gathering = top.any(item => wording.names_gathering(item.line))
  is_timed = body.first_items(2).any(block => times_page(lines.parse(block.text(), none)))
  words = series_of(path)
  is_filed_as_sheet =
    words.all(word => wording.is_filler(word)) or words.any(word => wording.is_news_word(word))
  if is_filed_as_sheet { is_gathering and is_timed } else { is_gathering or is_timed }
}

// As "At 3pm" and "Doors open at 7pm" may. "8am Mass" is an event of its own.
fn times_page(line: Line) -> Bool {
  is_listed = line.starts_with_time() and line.other_words().first()?.is_capitalized == true
  has_time_but_no_day(line) and not is_listed
}

fn day_of(date: Date) -> WrittenDate {
  WrittenDate { weekday: date.weekday(), day: date.day, month: date.month, year: date.year }
}

// The day of the sheet that a line may date, which is a Sunday unless the page's date says so too.
pub fn sheet_day(item: Item, page: PageDate?) -> WrittenDate? {
  line = item.line
  is_only_named = line.other_words().count(word => not wording.is_filler(word.text))
      <= own_dates.words_in_name
    and (item.rank < plain_rank or layout.is_dated_story(item))
  if stamp_of(line) is not none or not (item.is_dateline or is_only_named) { return none }
  sunday = line.dates
    .map(mention => years.read(mention.written, page).date().map(day_of) else mention.written)
    .first_where(day => day.weekday == 7)

  // A sheet may be filed before its Sunday, or keep the date of the one that it was copied from.
  some(:day(filed)) = page else return sunday
  if line.restates(page) { return day_of(filed) }
  day = try years.read(try sunday, page).date()
  if -7 <= time.days_between(filed, day) < 7 { sunday } else { none }
}

// Whether the date is only the first of several in its style, outside any diary.
pub fn has_like_date(date: Item, body: [Block]) -> Bool {
  for item in layout.items_of(body, none) {
    if item.rank < plain_rank and heads_diary(item.line) { break }
    is_week = layout.is_dated_story(item) and layout.is_sunday(item)
    if item.rank == date.rank and (layout.is_date_heading(item) or is_week) { return true }
  }

  false
}

// Whether a title above the date, or the words beside it, may be the sheet's and not a notice's.
fn may_name_sheet(top: [Item], at: Int, body: [Block]) -> Bool {
  (item, date) = (top[at], top.size - 1)
  is_feast = headings.names_feast(item.line)
  is_under_label = top[..at].any(above => heads_news(above.line))
  if item.rank == plain_rank { return is_feast or date == 0 }
  if has_peer(item, body) {
    return is_feast and not is_under_label and states_year(top[date])
  }

  is_feast or not is_under_label or (at == date and states_year(item))
}

// Whether an announcement in `body` has a title in the same style.
fn has_peer(title: Item, body: [Block]) -> Bool {
  body.any(block => rank_of(block) == title.rank and is_own_title(lines.parse(block.text(), none)))
}

fn is_own_title(line: Line) -> Bool {
  not (headings.is_dateline(line)
    or has_only_season_words(line)
    or heads_news(line)
    or heads_diary(line))
}

// Whether a page's first date may head a sheet, since its menus and banners aren't yet set aside.
pub fn may_have_head(items: [Item]) -> Bool {
  at = items.find_where(item => not item.line.dates.is_empty()) else return false
  is_in_text = items[at].rank == plain_rank
    and items[..at].any(item => item.rank == plain_rank and item.block.link_labels().is_empty())
  not is_in_text and items[at].line.times.is_empty() and sheet_day(items[at], none) is not none
}
