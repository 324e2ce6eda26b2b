// Splits a line of English into words, numbers and marks, and knows the words of the calendar.
import time
import unicode
import ./years { Weekday }

pub type Kind = word | number | mark

pub data Token {
  kind: Kind,
  text: Text,  // In lower case, and with one kind of dash and of apostrophe.
  start: Int,  // Offsets in the line, in bytes.
  end: Int,
  is_capitalized: Bool,
}

fn kind_of(c: Char) -> Kind {
  if c is '0'..='9' { :number } else if unicode.is_letter(c) { :word } else { :mark }
}

fn plain_form(c: Char) -> Char {
  match c {
    '\u{2010}'..='\u{2015}' => '-'
    '\u{2018}' | '\u{2019}' => '\''
    '\u{201c}' | '\u{201d}' => '"'
    else => unicode.lower_char(c)
  }
}

pub fn split(line: Str) -> List<Token> {
  var tokens = List<Token>()
  for (start, c) in unicode.char_indices(line) {
    if c.is_space() { continue }
    kind = kind_of(c)
    continues = tokens.last() is some(last) and last.end == start and last.kind == kind
    if kind is :mark or not continues {
      tokens.push(Token { kind, text: "", start, end: start, is_capitalized: unicode.is_upper(c) })
    }

    edit token = tokens[tokens.size - 1]
    token.text.push_char(plain_form(c))
    token.end += c.utf8_size()
  }

  tokens
}

// Returns "" beyond either end, so that a pattern can look around without testing the size.
pub fn text_at(tokens: [Token], at: Int) -> Str { (tokens.get(at) else return "").text }

// Whether the token at `at` follows the one before it with no space.
pub fn is_attached(tokens: [Token], at: Int) -> Bool {
  0 < at < tokens.size and tokens[at - 1].end == tokens[at].start
}

pub fn number_at(tokens: [Token], at: Int, min_digits: Int, max_digits: Int) -> Int? {
  text = text_at(tokens, at)
  if min_digits <= text.size <= max_digits { text.to_int() } else { none }
}

// Words that are also ordinary English, such as "may" and "sat", count only with a capital.
pub fn month_at(tokens: [Token], at: Int) -> time.Month? {
  token = try tokens.get(at)
  if token.text is "may" | "march" | "mar" and not token.is_capitalized { return none }
  month_named(token.text)
}

pub fn weekday_at(tokens: [Token], at: Int) -> Weekday? {
  token = try tokens.get(at)
  if token.text is "sat" | "sun" | "wed" and not token.is_capitalized { return none }
  weekday_named(token.text)
}

table month_named(word: Str) -> time.Month? {
  "january" or "jan"             => 1
  "february" or "feb"            => 2
  "march" or "mar"               => 3
  "april" or "apr"               => 4
  "may"                          => 5
  "june" or "jun"                => 6
  "july" or "jul"                => 7
  "august" or "aug"              => 8
  "september" or "sept" or "sep" => 9
  "october" or "oct"             => 10
  "november" or "nov"            => 11
  "december" or "dec"            => 12
  else                           => none
}

pub table weekday_named(word: Str) -> Weekday? {
  "monday" or "mon"                        => 1
  "tuesday" or "tues" or "tue"             => 2
  "wednesday" or "weds" or "wed"           => 3
  "thursday" or "thurs" or "thur" or "thu" => 4
  "friday" or "fri"                        => 5
  "saturday" or "sat"                      => 6
  "sunday" or "sun"                        => 7
  else                                     => none
}

pub fn is_part_of_day(word: Str) -> Bool { word is "morning" | "afternoon" | "evening" | "night" }

// Whether the word can join the ends of a range, as in "7 to 9pm".
pub fn is_range_word(word: Str) -> Bool { word is "-" | "to" | "until" | "till" }

expect split("St Zoë’s – 7.30PM").map(token => token.text)
  == ["st", "zoë", "'", "s", "-", "7", ".", "30", "pm"]

expect month_at(split("Year 6 may come in May"), 2) is none
expect month_at(split("Year 6 may come in May"), 5) == 5
