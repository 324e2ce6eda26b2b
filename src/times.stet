// Finds times of day in a line.
import time { TimeOfDay }
import ./verses
import ./tokens { Token, is_attached, is_range_word, number_at, text_at }

// `first..after` are the tokens that it covers.
pub data TimeMention {
  time: TimeOfDay,
  is_guessed: Bool,  // It may be in the other half of the day.
  first: Int,
  after: Int,
  may_be_no_time: Bool = false,  // It may be no time at all, as "19.30" may be a price.
}

type Half = am | pm

// The digits of a time, before it's known which half of the day they mean.
data Digits { hour: Int, minute: Int, separator: Text, after: Int }

pub fn find(line: [Token]) -> List<TimeMention> {
  var found = List<TimeMention>(), at = 0
  while at < line.size {
    if time_at(line, at) is some(mention) {
      at = mention.after
      found.push(mention)
    } else {
      at += 1
    }
  }

  found
}

pub fn time_at(line: [Token], first: Int) -> TimeMention? {
  if text_at(line, first) is "noon" | "midday" {
    has_own_time = digits_at(line, first - 3)?.after == first
    return if has_own_time { none } else { mention(12, 0, first, first + 1) }
  }

  if is_attached(line, first) and text_at(line, first - 1) == "/" { return none }
  digits = try digits_at(line, first)
  if half_after(line, digits) is some((half, after)) {
    return mention(try hour_in(half, digits.hour), digits.minute, first, after)
  }

  if hour_near_twelve(line, digits) is some(hour) {
    return mention(hour, digits.minute, first, digits.after, is_guessed: true)
  }

  if start_of_range(line, digits) is some(hour) {
    // "Year 6 - 7pm" looks like a range too.
    is_unsure = not is_range_word(text_at(line, digits.after))
      or (digits.separator == "" and not is_attached(line, digits.after))
    return mention(hour, digits.minute, first, digits.after, is_guessed: is_unsure)
  }

  may_be_no_time =
    digits.separator == "." and text_at(line, first - 1) is not "at" | "from" | "until"
  is_on_the_hour = text_at(line, digits.after) == "o" and text_at(line, digits.after + 2) == "clock"
  is_time = match digits.separator {
    ":" => not verses.is_verse_at(line, first)
    "." => not (may_be_no_time
      and (verses.is_verse_at(line, first) or is_in_longer_figure(line, first)))
    else => is_on_the_hour
  }

  if not is_time { return none }

  // Without am or pm, 1 to 7 o'clock is taken to be after noon, and 8 to 11 before it.
  is_guessed = 1 <= digits.hour <= 11 and not text_at(line, first).starts_with("0")
  hour = if is_guessed and digits.hour <= 7 { digits.hour + 12 } else { digits.hour }
  TimeMention {
    ..try mention(hour, digits.minute, first, digits.after, is_guessed),
    may_be_no_time,
  }
}

// As the "10.19" of "5.10.19" and the "3.25" of "3.25%" are.
fn is_in_longer_figure(line: [Token], first: Int) -> Bool {
  (text_at(line, first - 1) is "." | ":" and tokens.joins_numbers(line, first - 1))
    or text_at(line, first + 3) == "%"
}

fn mention(
  hour: Int,
  minute: Int,
  first: Int,
  after: Int,
  is_guessed: Bool = false,
) -> TimeMention? {
  TimeMention { time: try TimeOfDay.of(hour, minute, 0), is_guessed, first, after }
}

fn digits_at(line: [Token], at: Int) -> Digits? {
  hour = try number_at(line, at, 1, 2)
  separator = text_at(line, at + 1)
  if is_attached(line, at + 1)
      and number_at(line, at + 2, 2, 2) is some(minute)
      and ((separator is ":" | "." and is_attached(line, at + 2))
        or has_mistyped_separator(line, at, minute)) {
    // 5.10.19 is a date.
    if text_at(line, at + 3) == "." and is_attached(line, at + 4) and line[at + 4].kind is :number {
      return none
    }

    return Digits { hour, minute, separator, after: at + 3 }
  }

  Digits { hour, minute: 0, separator: "", after: at + 1 }
}

// "7-30pm" and "7. 30pm" are one time, since 30 is no hour. "7-10pm" is two.
fn has_mistyped_separator(line: [Token], at: Int, minute: Int) -> Bool {
  text_at(line, at + 1) is "." | ":" | "," | ";" | "-"
    and (minute == 0 or minute > 12)
    and half_at(line, at + 3) is not none
}

// "Noon" and "midnight" name a half of the day only after twelve o'clock itself.
fn half_after(line: [Token], digits: Digits) -> (Half, Int)? {
  is_twelve = digits.hour == 12 and digits.minute == 0
  match text_at(line, digits.after) {
    "midnight" if is_twelve => (:am, digits.after + 1)
    "noon" | "midday" if is_twelve => (:pm, digits.after + 1)
    else => half_at(line, digits.after)
  }
}

// In "11.30 Midnight Mass", the hour is the one that's nearer to midnight.
fn hour_near_twelve(line: [Token], digits: Digits) -> Int? {
  if digits.separator == "" or not (1 <= digits.hour <= 12) { return none }
  is_before_twelve = 6 < digits.hour < 12
  match text_at(line, digits.after) {
    "midnight" => hour_in(if is_before_twelve { :pm } else { :am }, digits.hour)
    "noon" | "midday" => hour_in(if is_before_twelve { :am } else { :pm }, digits.hour)
    else => none
  }
}

// Returns the half of the day that's named at `at`, and where its name ends.
fn half_at(line: [Token], at: Int) -> (Half, Int)? {
  is_dotted = text_at(line, at + 1) == "." and text_at(line, at + 2) == "m"
  match text_at(line, at) {
    "am" => (:am, at + 1)
    "pm" => (:pm, at + 1)
    "a" if is_dotted => (:am, at + 3)
    "p" if is_dotted => (:pm, at + 3)
    else => none
  }
}

// People also write 19.30pm, which is clear enough.
fn hour_in(half: Half, hour: Int) -> Int? {
  match half {
    :am => if hour <= 12 { hour % 12 } else { none }
    :pm => if 1 <= hour < 12 { hour + 12 } else { hour }
  }
}

// In "7-9pm", "10-12 noon" and "2 and 4pm", the start is the last such hour before the end.
fn start_of_range(line: [Token], start: Digits) -> Int? {
  joint = text_at(line, start.after)
  is_joined = is_range_word(joint) or joint is "and" | "&" | "or"
  if not is_joined or not (1 <= start.hour <= 12) { return none }
  end = try digits_at(line, start.after + 1)
  (half, _) = try half_after(line, end)
  end_hour = try hour_in(half, end.hour)
  morning = start.hour % 12
  if morning + 12 <= end_hour or morning > end_hour { morning + 12 } else { morning }
}
