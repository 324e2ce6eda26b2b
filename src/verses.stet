// Tells a chapter and verse of the Bible, such as "John 3:16" or "John 3.16", from a time of day.
import ./tokens { Token, is_attached, text_at }

const longest_reading = 24  // In tokens.

// Whether the number at `at` is a chapter, as both are in "Luke 14:25-15:10".
pub fn is_verse_at(line: [Token], at: Int) -> Bool {
  if follows_book(line, at) { return true }
  joint = text_at(line, at - 1)
  if not (joint == ";" or (joint == "-" and is_attached(line, at))) { return false }

  // A colon after "Luke 10.25;" is no longer the reading's.
  separator = text_at(line, at + 1)
  for first in reverse max(at - longest_reading, 0)..at {
    token = line[first]
    is_separator = token.text == separator and tokens.joins_numbers(line, first)
    if not (token.kind is :number or is_separator or token.text is ":" | "-" | "," | ";") { break }
    next = text_at(line, first + 1)
    if follows_book(line, first) and (next == ":" or next == separator) { return true }
  }

  false
}

fn follows_book(line: [Token], at: Int) -> Bool {
  is_dotted = text_at(line, at - 1) == "."
  name = if is_dotted { at - 2 } else { at - 1 }
  word = text_at(line, name)

  // Some short forms are people's names too.
  is_marked = is_dotted or text_at(line, name - 1) is "1" | "2"
  is_short_book(word)
    or (is_marked and word is "sam" | "dan" | "phil" | "tim" | "pet")
    or (not is_dotted and is_book(word))
}

fn is_book(word: Str) -> Bool {
  word is "genesis" | "exodus" | "leviticus" | "numbers" | "deuteronomy" | "joshua" | "judges"
    | "ruth" | "samuel" | "kings" | "chronicles" | "ezra" | "nehemiah" | "esther" | "job" | "psalm"
    | "psalms" | "proverbs" | "ecclesiastes" | "songs" | "solomon" | "isaiah" | "jeremiah"
    | "lamentations" | "ezekiel" | "daniel" | "hosea" | "joel" | "amos" | "jonah" | "micah"
    | "nahum" | "habakkuk" | "zephaniah" | "haggai" | "zechariah" | "malachi" | "tobit" | "wisdom"
    | "sirach" | "ecclesiasticus" | "baruch" | "maccabees" | "matthew" | "mark" | "luke" | "john"
    | "acts" | "romans" | "corinthians" | "galatians" | "ephesians" | "philippians" | "colossians"
    | "thessalonians" | "timothy" | "titus" | "hebrews" | "james" | "peter" | "revelation"
}

fn is_short_book(word: Str) -> Bool {
  word is "gen" | "ex" | "exod" | "lev" | "num" | "deut" | "judg" | "kgs" | "chron" | "neh" | "ps"
    | "prov" | "eccl" | "isa" | "jer" | "lam" | "ezek" | "hos" | "hab" | "zeph" | "zech" | "mal"
    | "matt" | "mt" | "mk" | "lk" | "jn" | "rom" | "cor" | "gal" | "eph" | "col" | "thess" | "heb"
    | "jas" | "rev"
}
