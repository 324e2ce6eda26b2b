// Recognizes the lines that say when a page was last changed, or when a story was put on it.
import ./dates { DateMention }
import ./lines { Line, is_year }
import ./tokens { Token }

pub type Stamp = updated | posted

table stamp_named(word: Str) -> Stamp? {
  "updated" or "modified" or "revised" or "update" => :updated
  "posted" or "published" or "added" => :posted
  else                               => none
}

const words_in_stamp = 8

// "Update: now on 12 October" opens as a stamp does, but has something of its own to say.
pub fn stamp_of(line: Line) -> Stamp? {
  if not line.has_date() { return none }
  if is_dated_footer(line) { return :updated }
  words = line.other_words()
  at = try words.find_where(
    word => word.text is not "this" | "page" | "site" | "website" | "was" | "last"
  )
  stamp = try stamp_named(words[at].text)
  if words.size > words_in_stamp { return none }

  date = line.dates.first().map(first => line.tokens[first.first].start)
    else words.first_where(word => is_year(word))?.start
    else line.text.size
  rest = words[at + 1..].filter(word => word.start != date and not is_part_of_when(word))
  (before, after) = (rest.filter(word => word.start < date), rest.filter(word => word.start > date))
  says_last = words[..at].any(word => word.text == "last")
  if is_credit(before, stamp) and (says_last or is_credit(after, stamp)) { stamp } else { none }
}

// What the word before one of the line's dates says of it, as in "Posted 3 May. The roof is
// mended".
pub fn stamp_before(line: Line, date: DateMention) -> Stamp? {
  at = if tokens.text_at(line.tokens, date.first - 1) is "on" | ":" {
    date.first - 2
  } else {
    date.first - 1
  }

  match tokens.text_at(line.tokens, at) {
    "updated" | "modified" => :updated
    "posted" | "published" if at == 0 => :posted
    else => none
  }
}

fn is_part_of_when(word: Token) -> Bool {
  word.text is "on" | "at" | "gmt" | "bst" | "utc" or tokens.month_at([word], 0) is not none
}

// Whether the words say nothing, or only who wrote something, where it's filed or who replied.
fn is_credit(words: [Token], stamp: Stamp) -> Bool {
  first = words.first() else return true
  first.text == "by"
    or (first.text is "in" | "under" and (words.size == 1 or stamp is :posted))
    or words.last()?.text is some("comment" | "comments")
}

// As in "© St Mary's. Updated 3 May 2019", or "Page kept by Ann, last updated 3 May 2019".
fn is_dated_footer(line: Line) -> Bool {
  [date] = line.dates else return false
  before = line.tokens[..date.first].filter(token => token.kind is :word and token.text != "on")
  if before.size < 2 or stamp_named(before[before.size - 1].text) != :updated { return false }
  line.text.contains("©")
    or (before[0].text is "copyright" | "webmaster" | "page" | "site" | "website"
      and before[before.size - 2].text == "last"
      and line.tokens[date.after..].all(token => token.kind is :mark))
}
