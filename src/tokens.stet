// Splits a line of English into words, numbers and marks, and knows the words of the calendar.
import time
import unicode
import ./years { Weekday }

pub type Kind = word | number | mark

pub data Token {
  kind: Kind,
  text: Text,  // In lower case, and with one kind of dash and of apostrophe.
  start: Int,  // Offsets in the line, in bytes.
  end: Int,
  is_capitalized: Bool,
  is_money: Bool = false,  // It's part of a sum that has a currency sign.
}

fn kind_of(c: Char) -> Kind {
  if c is '0'..='9' { :number } else if unicode.is_letter(c) { :word } else { :mark }
}

fn plain_form(c: Char) -> Char {
  match c {
    '\u{2010}'..='\u{2015}' => '-'
    '\u{2018}' | '\u{2019}' => '\''
    '\u{201c}' | '\u{201d}' => '"'
    else => unicode.lower_char(c)
  }
}

pub fn split(line: Str) -> List<Token> {
  var tokens = List<Token>()
  for (start, c) in unicode.char_indices(line) {
    if c.is_space() { continue }
    kind = kind_of(c)
    continues = tokens.last() is some(last) and last.end == start and last.kind == kind
    if kind is :mark or not continues {
      tokens.push(Token { kind, text: "", start, end: start, is_capitalized: unicode.is_upper(c) })
    }

    edit token = tokens[tokens.size - 1]
    token.text.push_char(plain_form(c))
    token.end += c.utf8_size()
  }

  mark_sums(edit tokens)
  tokens
}

fn mark_sums(edit tokens: List<Token>) {
  var first = 0
  while first < tokens.size {
    var after = first + 1
    if tokens[first].kind is :number {
      after = end_of_sum(tokens, first)
      if is_leading_sign(tokens, first - 1) or is_trailing_sign(tokens, after) {
        for at in first..after { tokens[at].is_money = true }
      }
    }

    first = after
  }
}

// Where a sum that began at `first` would end. Both ends of "7.50-8.50" or "2000-2100" are in it,
// but "5-7" may be a price and then a day or a time.
fn end_of_sum(tokens: [Token], first: Int) -> Int {
  after = end_of_amount(tokens, first)
  if text_at(tokens, after) != "-" or not joins_numbers(tokens, after) { return after }
  end = end_of_amount(tokens, after + 1)
  is_alike = if after == first + 1 { tokens[after + 1].text.size > 2 } else { end > after + 2 }
  if is_alike { end } else { after }
}

// An amount may have thousands and pence, as "2,013.50" does.
fn end_of_amount(tokens: [Token], first: Int) -> Int {
  var at = first + 1
  while text_at(tokens, at) == "," and joins_numbers(tokens, at) and tokens[at + 1].text.size == 3 {
    at += 2
  }

  if text_at(tokens, at) == "." and joins_numbers(tokens, at) { at + 2 } else { at }
}

// Between two numbers, a sign goes with the second, unless it only touches the first.
fn is_leading_sign(tokens: [Token], at: Int) -> Bool {
  is_currency(text_at(tokens, at))
    and tokens.get(at + 1)?.kind == :number
    and (is_attached(tokens, at + 1)
      or not (is_attached(tokens, at) and tokens[at - 1].kind is :number))
}

// As in "5$" and "5 €".
fn is_trailing_sign(tokens: [Token], at: Int) -> Bool {
  sign = text_at(tokens, at)
  is_currency(sign) and (is_attached(tokens, at) or sign == "€") and not is_leading_sign(tokens, at)
}

fn is_currency(text: Str) -> Bool {
  text.bytes.decode_char(0) is some((c, _)) and unicode.category(c) is :currency_symbol
}

// Returns "" beyond either end, so that a pattern can look around without testing the size.
pub fn text_at(tokens: [Token], at: Int) -> Str { (tokens.get(at) else return "").text }

// Whether the token at `at` follows the one before it with no space.
pub fn is_attached(tokens: [Token], at: Int) -> Bool {
  0 < at < tokens.size and tokens[at - 1].end == tokens[at].start
}

// Whether the token at `at` touches a number on each side, as the point of "7.30" does.
pub fn joins_numbers(tokens: [Token], at: Int) -> Bool {
  is_attached(tokens, at)
    and is_attached(tokens, at + 1)
    and tokens[at - 1].kind is :number
    and tokens[at + 1].kind is :number
}

// Every year, day and time is read through this, so a sum of money is never one.
pub fn number_at(tokens: [Token], at: Int, min_digits: Int, max_digits: Int) -> Int? {
  token = try tokens.get(at)
  fits = min_digits <= token.text.size <= max_digits
  if fits and not token.is_money { token.text.to_int() } else { none }
}

// Words that are also ordinary English, such as "may" and "sat", count only with a capital.
pub fn month_at(tokens: [Token], at: Int) -> time.Month? {
  token = try tokens.get(at)
  if token.text is "may" | "march" | "mar" and not token.is_capitalized { return none }
  month_named(token.text)
}

pub fn weekday_at(tokens: [Token], at: Int) -> Weekday? {
  token = try tokens.get(at)
  if token.text is "sat" | "sun" | "wed" and not token.is_capitalized { return none }
  weekday_named(token.text)
}

table month_named(word: Str) -> time.Month? {
  "january" or "jan"             => 1
  "february" or "feb"            => 2
  "march" or "mar"               => 3
  "april" or "apr"               => 4
  "may"                          => 5
  "june" or "jun"                => 6
  "july" or "jul"                => 7
  "august" or "aug"              => 8
  "september" or "sept" or "sep" => 9
  "october" or "oct"             => 10
  "november" or "nov"            => 11
  "december" or "dec"            => 12
  else                           => none
}

pub table weekday_named(word: Str) -> Weekday? {
  "monday" or "mon"                        => 1
  "tuesday" or "tues" or "tue"             => 2
  "wednesday" or "weds" or "wed"           => 3
  "thursday" or "thurs" or "thur" or "thu" => 4
  "friday" or "fri"                        => 5
  "saturday" or "sat"                      => 6
  "sunday" or "sun"                        => 7
  else                                     => none
}

pub fn is_ordinal_suffix(word: Str) -> Bool { word is "st" | "nd" | "rd" | "th" }

pub fn is_part_of_day(word: Str) -> Bool { word is "morning" | "afternoon" | "evening" | "night" }

// Whether the word can join the ends of a range, as in "7 to 9pm".
pub fn is_range_word(word: Str) -> Bool { word is "-" | "to" | "until" | "till" }

expect split("St Zoë’s – 7.30PM").map(token => token.text)
  == ["st", "zoë", "'", "s", "-", "7", ".", "30", "pm"]

expect month_at(split("Year 6 may come in May"), 2) is none
expect month_at(split("Year 6 may come in May"), 5) == 5
