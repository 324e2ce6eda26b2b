// What a line's words say of whatever it stands over: that it's news, a diary, a feast or a day.
import ./lines { Line }
import ./next_issue { dates_next_issue, is_called, names_next_issue }
import ./wording {
  is_feast_word, is_filler, is_liturgical, is_news_word, names_diary, names_sunday,
}
import ./years { PageDate }

pub fn heads_news(line: Line) -> Bool { is_called(line, word => is_news_word(word)) }

// Whether a heading makes a diary of what's under it. "This week's notices" doesn't.
pub fn heads_diary(line: Line) -> Bool {
  wording.names_diary_or_week(line) and not heads_news(line)
}

// Whether the line names a list of announcements, as "Parish News" and "What's on" do.
pub fn names_news_or_diary(line: Line) -> Bool { heads_news(line) or names_diary(line) }

// Whether a date in the line would be that of an issue, as in "Notices for" or "Week beginning".
pub fn names_issue(line: Line) -> Bool {
  is_called(line, word => is_news_word(word) or word == "week")
}

// Whether the line says more than when something is, as "5 May - Walk" does.
pub fn has_own_words(line: Line) -> Bool {
  line.other_words().any(word => not is_filler(word.text) and word.text != "at")
    or dates_next_issue(line)
}

// Whether the line only dates what follows it, as "Notices for 10 March", "March 2019" and "Third
// Sunday of Lent, 24 March" do.
pub fn is_dateline(line: Line) -> Bool {
  if not line.times.is_empty() or names_next_issue(line) { return false }
  words = line.other_words().filter(word => not is_filler(word.text))
  if line.dates.first() is some(date) {
    return (date.written.year is none or lines.is_web_age(date.written.year))
      and (words.is_empty() or names_sunday(words))
  }

  match line.page_date() {
    some(:month(_)) => words.size == 2
    some(_) => words.size == 1
    none => false
  }
}

// Whether the line, apart from its date, names a day of the church's year and says nothing else.
// Any feast will do, such as "Harvest" or "St Luke", since this is only one sign of a sheet.
pub fn names_feast(line: Line) -> Bool {
  if dates_next_issue(line) { return false }
  words = line.other_words().filter(word => word.kind is :word and not is_filler(word.text))
  is_saint = words.size == 2 and words[0].text is "st" | "saint"
  is_saint or (not words.is_empty() and words.all(word => is_feast_word(word.text)))
}

// Whether the line has no words but those of "Third Sunday of Lent" and the like, if it has any.
// That's never a notice's title, while another feast, such as "Harvest", may be.
pub fn has_only_season_words(line: Line) -> Bool {
  line.tokens.all(
    token => token.kind is not :word or is_filler(token.text) or is_liturgical(token.text)
  ) and not dates_next_issue(line)
}

// Whether the line's one date is later than its page's day, or may be, and names no issue.
pub fn is_day_after(line: Line, page: PageDate?, anchor: PageDate?) -> Bool {
  some(:day(issued)) = page else return false
  [mention] = line.dates else return false
  not line.restates(page)
    and not names_news_or_diary(line)
    and (years.read(mention.written, anchor).date() is not some(date) or date > issued)
}

// The same, or it's the page's own day.
pub fn is_day_from(line: Line, page: PageDate?) -> Bool {
  line.restates(page) or is_day_after(line, page, anchor: page)
}
