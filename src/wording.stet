// What an announcement's words say about its kind, and about which days it means.
import ./lines { Line }
import ./tokens { Token, is_range_word, text_at, weekday_at }
import ./years { Weekday }

// The words, numbers and meaningful marks of a line, without its case, spacing or punctuation.
pub fn normalized(line: Line) -> Text {
  var kept = List<Text>()
  for at, counts in counted(line) {
    if counts { kept.push(line.tokens[at].text) }
  }

  kept.join(" ")
}

// Says whether each of a line's tokens counts when repeats are compared.
pub fn counted(line: Line) -> List<Bool> {
  (all, figures) = (line.tokens, figures_of(line))
  List.filled_by(
    all.size,
    at => not is_punctuation(all[at].text) or is_meaningful(all, figures, at),
  )
}

fn is_punctuation(text: Str) -> Bool {
  text is "." | "," | "!" | "?" | ";" | ":" | "'" | "\"" | "-" | "(" | ")" | "[" | "]" | "…" | "*"
}

// What a token is part of. A range may run between two of any kind but `text`.
type Figure = text | date | time | other

fn figures_of(line: Line) -> List<Figure> {
  var figures = line.tokens.map(token => if may_end_range(token) { Figure.other } else { :text })
  for date in line.dates {
    for at in date.first..date.after { figures[at] = :date }
  }

  for time in line.times {
    for at in time.first..time.after { figures[at] = :time }
  }

  figures
}

fn may_end_range(token: Token) -> Bool {
  token.kind is :number
    or tokens.is_ordinal_suffix(token.text)
    or token.text is "£" | "$" | "€" | "midnight" | "advent" | "christmas" | "epiphany" | "lent"
      | "easter" | "pentecost" | "trinity"
    or tokens.month_at([token], 0) is not none
    or tokens.weekday_named(token.text) is not none
    or tokens.weekday_named(token.text.trim_suffix("s")) is not none
}

// Whether a mark is inside a number, or is the dash of a range.
fn is_meaningful(line: [Token], figures: [Figure], at: Int) -> Bool {
  left = if text_at(line, at - 1) == "." { at - 2 } else { at - 1 }  // As in "7 p.m. - 9 p.m.".
  (some(before), some(after)) = (figures.get(left), figures.get(at + 1)) else return false
  if figures[at] is :time or (before, after) is (:date, :time) | (:time, :date) { return false }
  (line[at - 1].kind is :number and line[at + 1].kind is :number)
    or (line[at].text == "-" and before is not :text and after is not :text)
}

pub fn names_gathering(line: Line) -> Bool {
  line.has_word(word => {
    word is "service" | "mass" | "eucharist" | "communion" | "evensong" | "vigil" | "baptism"
      | "confirmation" | "funeral" | "wedding" | "meeting" | "meets" | "agm" | "apcm" | "concert"
      | "recital" | "fete" | "fête" | "fair" | "fayre" | "bazaar" | "sale" | "festival" | "supper"
      | "lunch" | "breakfast" | "dinner" | "barbecue" | "picnic" | "coffee" | "party" | "quiz"
      | "dance" | "talk" | "course" | "workshop" | "retreat" | "pilgrimage" | "outing" | "trip"
      | "walk" | "carols" | "tickets" | "held"
  })
}

pub fn is_news_word(word: Str) -> Bool {
  word is "news" | "notices" | "bulletin" | "bulletins" | "newsletter" | "newsletters" | "sheet"
    | "pewsheet" | "announcements" | "magazine"
}

fn is_diary_word(word: Str) -> Bool { word is "diary" | "calendar" | "events" | "whatson" }

pub fn names_diary(line: Line) -> Bool {
  words = line.other_words().map(word => word.text).join(" ")
  line.has_word(word => is_diary_word(word))
    or words.contains("what s on")
    or words.contains("whats on")
}

pub fn is_filler(word: Str) -> Bool {
  is_news_word(word)
    or is_diary_word(word)
    or word is "parish" | "church" | "weekly" | "week" | "beginning" | "commencing" | "ending"
      | "this" | "next" | "month" | "s" | "of" | "for" | "the" | "your" | "our" | "and" | "what"
      | "on" | "dates" | "latest" | "other" | "forthcoming" | "upcoming" | "coming" | "up" | "soon"
      | "archive" | "from" | "to" | "pew"
}

// Whether the line says nothing of its own, as "Dates for your diary" doesn't.
pub fn is_generic(line: Line) -> Bool {
  line.tokens.all(token => token.kind is :mark or is_filler(token.text))
}

pub fn names_sunday(words: [Token]) -> Bool {
  words.all(word => word.kind is :number or is_liturgical(word.text))
    and words.any(word => word.text is "sunday" | "advent" | "lent" | "trinity")
}

pub fn is_liturgical(word: Str) -> Bool {
  tokens.is_ordinal_suffix(word)
    or word is "sunday" | "first" | "second" | "third" | "fourth" | "fifth" | "sixth" | "seventh"
      | "last" | "in" | "after" | "before" | "ordinary" | "time" | "year" | "a" | "b" | "c"
      | "advent" | "christmas" | "epiphany" | "lent" | "palm" | "easter" | "pentecost" | "trinity"
}

pub fn is_feast_word(word: Str) -> Bool {
  is_liturgical(word)
    or word.ends_with("teenth")
    or word is "eighth" | "ninth" | "tenth" | "eleventh" | "twelfth" | "twentieth" | "twenty"
      | "proper" | "day" | "feast" | "festival" | "harvest" | "thanksgiving" | "dedication"
      | "patronal" | "all" | "saints" | "souls" | "remembrance" | "mothering" | "passion"
      | "candlemas" | "ascension" | "whitsun" | "michaelmas" | "holy" | "cross" | "christ" | "king"
      | "baptism" | "transfiguration"
}

pub fn looks_back(line: Line) -> Bool {
  line.has_word(word => {
    word is "thanks" | "thank" | "raised" | "was" | "were" | "enjoyed" | "took" | "died" | "came"
      | "attended"
  })
}

// Whether the date that starts at `first` is a limit, as in "names by 5 May".
pub fn is_deadline(line: Line, first: Int) -> Bool {
  before = text_at(line.tokens, first - 1)
  before is "by" | "before" | "since" | "than"
    or (before is "until" | "till" and not is_move(line, first))
    or line.tokens[max(first - 4, 0)..first].any(token => token.text is "deadline" | "closing")
}

// Whether something was moved from or to the date that starts at `first`.
pub fn is_move(line: Line, first: Int) -> Bool {
  line.tokens[max(first - 3, 0)..first].any(token => {
    token.text is "postponed" | "moved" | "changed" | "rearranged" | "rescheduled" | "deferred"
      | "brought" | "put"
  })
}

// Whether the line tells of something regular, as "every week", "Tuesdays" and "Mon-Fri" do.
pub fn recurs(line: Line) -> Bool {
  all = line.tokens
  for at, token in all {
    next = text_at(all, at + 1)
    is_period = weekday_at(all, at + 1) is not none
      or next is "day" | "morning" | "evening" | "week" | "month" | "other" | "first" | "second"
        | "third" | "last"
    is_day_range = weekday_at(all, at) is not none
      and is_range_word(next)
      and weekday_at(all, at + 2) is not none
    is_regular =
      token.text is "daily" | "weekly" | "fortnightly" | "monthly" | "regular" | "weekdays"
    is_timetable =
      token.text is "mass" | "service" | "office" | "opening" and next is "times" | "hours"
    if (token.text is "every" | "each" and is_period)
        or is_plural_day(token.text)
        or is_day_range
        or is_regular
        or is_timetable
        or is_day_of_month(all, at) {
      return true
    }
  }

  false
}

pub fn is_monthly(line: Line) -> Bool { line.has_word(word => word is "monthly" | "month") }

fn is_plural_day(word: Str) -> Bool {
  word.ends_with("days") and tokens.weekday_named(word.trim_suffix("s")) is not none
}

// Whether the line names a weekday, apart from those of its dates.
pub fn names_weekday(line: Line) -> Bool {
  line.other_words().any(word => weekday_at([word], 0) is not none or is_plural_day(word.text))
}

// What a line says of when something is, without giving a date.
pub type Period =
  | weekday(Weekday, Text)  // With the "1" of "first Sunday", or "last".
  | day(Text)               // As in "the 12th of every month".
  | month(Text)
  | year(Text)

pub fn periods_named(line: Line) -> List<Period> {
  words = line.other_words()
  var found = List<Period>()
  for at, word in words {
    before = text_at(words, at - 1)
    singular = if is_plural_day(word.text) {
      tokens.weekday_named(word.text.trim_suffix("s"))
    } else {
      none
    }

    if (weekday_at(words, at) else singular) is some(weekday) {
      is_figure = tokens.is_ordinal_suffix(before)
      found.push(
        :weekday(weekday, if is_figure { text_at(words, at - 2) } else { week_named(before) })
      )
    } else if tokens.month_at(words, at) is some(month) {
      found.push(:month("{month}"))
    } else if lines.is_year(word) {
      found.push(:year(word.text))
    } else if tokens.is_ordinal_suffix(word.text) and text_at(words, at + 1) == "of" {
      found.push(:day(before))
    } else if word.text is "month" | "year" and is_pointer(before) {
      found.push(if word.text == "month" { :month(before) } else { :year(before) })
    }
  }

  found
}

table week_named(word: Str) -> Str {
  "first"  => "1"
  "second" => "2"
  "third"  => "3"
  "fourth" => "4"
  "fifth"  => "5"
  "last"   => "last"
  else     => ""
}

// As in "the first Sunday of the month".
fn is_day_of_month(all: [Token], at: Int) -> Bool {
  weekday_at(all, at) is not none
    and text_at(all, at + 1) is "of" | "in"
    and text_at(all, at + 3) == "month"
}

fn is_pointer(word: Str) -> Bool { word is "this" | "next" | "last" | "coming" }

// Whether the line has "this", "next" or "last" before `period`.
pub fn points_to(line: Line, period: Str) -> Bool {
  for at, token in line.tokens {
    if token.text == period and is_pointer(text_at(line.tokens, at - 1)) { return true }
  }

  false
}

// As "What's on" and "This week" do.
pub fn names_diary_or_week(line: Line) -> Bool { names_diary(line) or points_to(line, "week") }

// Whether the line names a day that isn't the one it stands under, which falls on `weekday`. Under
// a Sunday, "tomorrow" and "next Sunday" do, but "tonight" and "Sunday Eucharist" don't.
pub fn names_other_day(line: Line, weekday: Weekday?) -> Bool {
  var rest = copy line
  for at, token in line.tokens {
    is_same_day = token.text is "today" | "tonight" | "morning" | "afternoon" | "evening"
      or (weekday is not none and weekday_at(line.tokens, at) == weekday)
    if is_same_day and text_at(line.tokens, at - 1) is not "next" | "last" | "coming" {
      rest.tokens[at].text = ""
    }
  }

  has_relative_day(rest, is_recurring: false)
}

// Whether the line names a day that depends on when it's read, as "tomorrow" and "on Tuesday" do.
// In an announcement that recurs, a bare weekday is part of a timetable.
pub fn has_relative_day(line: Line, is_recurring: Bool) -> Bool {
  if ["week", "weekend", "morning", "afternoon", "evening"].any(period => points_to(line, period)) {
    return true
  }

  outside_dates = Set.of(line.other_words().map(word => word.start))
  all = line.tokens
  for at, token in all {
    if not outside_dates.has(token.start) { continue }
    if token.text is "today" | "tonight" | "tomorrow" | "yesterday" { return true }
    if counts_ahead(all, at) { return true }
    before = text_at(all, at - 1)
    next = text_at(all, at + 1)
    if weekday_at(all, at) is not none and not is_day_of_month(all, at) {
      is_name = next is "school" | "club" | "mornings" | "afternoons" | "evenings"
        or before is "ash" | "maundy" | "good" | "holy" | "palm" | "easter" | "mothering"
          | "remembrance"
      if is_pointer(before) or (not is_name and (before == "on" or not is_recurring)) {
        return true
      }
    }

    // "On the 12th at 7pm" is a day, and "the 12th anniversary" isn't.
    is_ordinal = tokens.is_ordinal_suffix(token.text)
      and tokens.is_attached(all, at)
      and all[at - 1].kind is :number
    names_nothing = all.get(at + 1)?.kind != :word or next is "at" | "in" | "from" | "and"
    if is_ordinal and names_nothing and not is_recurring { return true }
  }

  false
}

// As in "in a fortnight", "in two weeks" and "in 10 days".
fn counts_ahead(all: [Token], at: Int) -> Bool {
  if all[at].text != "in" { return false }
  (count, unit) = (all.get(at + 1) else return false, text_at(all, at + 2))
  is_count = count.kind is :number
    or count.text is "a" | "one" | "two" | "three" | "four" | "five" | "six" | "seven" | "eight"
      | "nine" | "ten"
  (is_count and unit is "day" | "days" | "week" | "weeks")
    or (count.text == "a" and unit == "fortnight")
}
