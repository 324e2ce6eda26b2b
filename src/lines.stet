// A line of text with its dates and times, and what they say about its place on a page.
import time
import ./dates { DateMention, Order }
import ./times { TimeMention }
import ./tokens { Token }
import ./years { PageDate, Weekday }

pub data Line {
  text: Text,
  tokens: List<Token>,
  dates: List<DateMention>,
  times: List<TimeMention>,
}

pub fn parse(text: Str, order: Order?) -> Line {
  all = tokens.split(text)
  found = dates.find(all, order)

  // The "5" of "March 5 - 7pm" would otherwise start a range of times.
  covered =
    Set.of(found.flat_map(date => List.filled_by(date.after - date.first, at => date.first + at)))
  Line {
    text,
    tokens: all,
    dates: found,
    times: times.find(all).filter(each => not covered.has(each.first)),
  }
}

// The text of the tokens `first..after`, as it's written.
pub fn Line.excerpt(self, first: Int, after: Int) -> Text {
  @text[@tokens[first].start..@tokens[after - 1].end]
}

pub fn Line.has_word(self, is_wanted: fn(Str) -> Bool) -> Bool {
  @tokens.any(token => is_wanted(token.text))
}

// The words and numbers that are no part of a date or a time.
pub fn Line.other_words(self) -> List<Token> {
  var is_other = @tokens.map(token => token.kind is not :mark)
  for (first, after) in @dates.map(d => (d.first, d.after)) + @times.map(t => (t.first, t.after)) {
    for at in first..after { is_other[at] = false }
  }

  var words = List<Token>()
  for at, token in @tokens {
    if is_other[at] { words.push(token) }
  }

  words
}

pub fn Line.starts_with_date(self) -> Bool {
  date = @dates.first() else return false
  @tokens[..date.first].all(token => token.kind is :mark)
    and (date.written.year is none or is_web_age(date.written.year))
}

// The date, the range or the list of dates that the line starts with, as it's written.
pub fn Line.opening_dates(self) -> Text? {
  if not @starts_with_date() { return none }
  var after = @dates[0].after
  for date in @dates[1..] {
    joint = tokens.text_at(@tokens, after)
    is_joined = tokens.is_range_word(joint) or joint is "," | "and" | "&"
    if not is_joined or date.first != after + 1 { break }
    after = date.after
  }

  @excerpt(@dates[0].first, after)
}

// Whether the line starts with a day, even one that isn't read as a date, as in "Sat 12th | Fair".
pub fn Line.starts_with_day(self) -> Bool {
  is_weekday = tokens.weekday_at(@tokens, 0) is not none
  is_ordinal = tokens.is_ordinal_suffix(tokens.text_at(@tokens, 1))
  next = @tokens.get(if is_ordinal { 2 } else { 1 })
  @starts_with_date() or ((is_weekday or is_ordinal) and next?.kind != :word)
}

// The weekday and the number that open the line, as in "Sat 12th | Fair".
pub fn Line.opening_day(self) -> Text {
  var after = if tokens.weekday_at(@tokens, 0) is none { 0 } else { 1 }
  if @tokens.get(after)?.kind == :number and @times.first()?.first != after { after += 1 }
  if tokens.is_ordinal_suffix(tokens.text_at(@tokens, after)) { after += 1 }
  @excerpt(0, max(after, 1))
}

// The weekday that's alone on the line, or in the first cell of its row.
pub fn Line.lone_weekday(self) -> Weekday? { tokens.weekday_at(@tokens, try @lone_word()) }

// The same for a month.
pub fn Line.lone_month(self) -> time.Month? { tokens.month_at(@tokens, try @lone_word()) }

fn Line.lone_word(self) -> Int? {
  at = try @tokens.find_where(token => token.kind is not :mark)
  next = @tokens[at + 1..].first_where(token => token.kind is not :mark or token.text == "|")
  if (next?.text else "|") == "|" { at } else { none }
}

// The "evening" of "Saturday evening, 5 October".
pub fn Line.parts_of_day(self) -> List<Text> {
  @dates.flat_map(date => {
    @tokens[date.first..date.after]
      .map(token => token.text)
      .filter(word => tokens.is_part_of_day(word))
  })
}

pub fn Line.starts_with_time(self) -> Bool { @times.first()?.first == 0 }

// An earlier year is history, and not the date of a page or a story.
pub fn is_web_age(year: Int?) -> Bool { year is some(number) and 1990 <= number < 2200 }

pub fn is_year(word: Token) -> Bool { is_web_age(tokens.number_at([word], 0, 4, 4)) }

// The first full date in the line, or else the first month with a year, or else the first year.
pub fn Line.page_date(self) -> PageDate? {
  for mention in @dates {
    if years.read(mention.written, none).date() is some(date) and is_web_age(date.year) {
      return :day(date)
    }
  }

  for at in 0..@tokens.size {
    if dates.year_at(@tokens, at) is some(year) and is_web_age(year) {
      month = tokens.month_at(@tokens, at - 1) else return :year(year)
      return :month(time.YearMonth { year, month })
    }
  }

  none
}

// Whether the line's one date is the day that its page is already known to have.
pub fn Line.restates(self, page: PageDate?) -> Bool {
  some(:day(day)) = page else return false
  [mention] = @dates else return false
  written = mention.written
  written.day == day.day
    and written.month == day.month
    and (written.year else day.year) == day.year
    and (written.weekday else day.weekday()) == day.weekday()
}

// Whether the first dates of two lines may be the same day.
pub fn Line.shares_day(self, other: Line) -> Bool {
  (some(one), some(two)) = (@dates.first()?.written, other.dates.first()?.written) else return false
  one.day == two.day
    and one.month == two.month
    and (one.year is none or two.year is none or one.year == two.year)
}

pub fn Line.has_date(self) -> Bool { not @dates.is_empty() or @page_date() is not none }

pub fn Line.is_decoration(self) -> Bool { @tokens.all(token => token.kind is :mark) }
