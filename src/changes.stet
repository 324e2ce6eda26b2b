// Reads what an answer asks for, as in "date 2019-10-08; time 19:45".
import time { Date, TimeOfDay }
import unicode
import ./kinds { Kind }

pub type Change =
  | kind(Kind)
  | days(Date, Date?)
  | times(TimeOfDay, TimeOfDay?)
  | published(Date)
  | title(Text)
  | drop
  | merge(Text)
  | merge_into(Text)  // What a merge asks of the other entry. No answer is read as this.

pub table Mistake | reason: Str {
  unreadable      | "the answer can't be read"
  no_such_day     | "there is no such day, or it isn't written as 2019-10-08"
  no_such_time    | "there is no such time, or it isn't written as 19:45"
  backward        | "the last day is before the first"
}

// Returns no changes for `ok`.
pub fn parse(answer: Str) -> List<Change> {
  all = clauses(answer)
  if all.is_empty() { fail Mistake.unreadable }
  all.flat_map(clause => changes_of(clause))
}

// One answer that asks for all that these do. Any titles among them have to be the same.
pub fn combined(answers: [Text]) -> Text {
  if Set.of(answers).size == 1 { return answers[0] }
  all = Set.of(answers.flat_map(answer => clauses(answer))).keys().sorted()
  titles = all.filter(clause => is_title(clause))
  (all.filter(clause => not is_title(clause)) + titles.first_items(1)).join("; ")
}

// The parts between semicolons, of which a title takes all that are left.
fn clauses(answer: Str) -> List<Text> {
  var all = List<Text>(), start = 0
  for part in answer.split(';') {
    if is_title(part) { return all + [Text(unicode.trim(answer[start..]))] }
    if not unicode.trim(part).is_empty() { all.push(unicode.trim(part)) }
    start += part.size + 1
  }

  all
}

fn is_title(clause: Str) -> Bool { unicode.words(clause).first()?.lower_ascii() == "title" }

fn changes_of(clause: Str) -> List<Change> {
  lowered = clause.lower_ascii()
  words = unicode.words(lowered)
  match words {
    ["ok"] => []
    ["drop"] => [:drop]
    ["merge", _, ..] => words[1..].map(id => Change.merge(id))
    ["notice"] => [:kind(:notice)]
    ["standing"] => [:kind(:standing)]
    ["date", first] => [:kind(:event), :days(day_of(first), none)]
    ["date", first, "to", last] => {
      if day_of(last) < day_of(first) { fail Mistake.backward }
      [:kind(:event), :days(day_of(first), day_of(last))]
    }
    ["time", start] => [:times(time_of(start), none)]
    ["time", start, "to", end] => [:times(time_of(start), time_of(end))]
    ["published", day] => [:published(day_of(day))]
    ["title", _, ..] => [:title(unicode.trim(clause["title".size..]))]
    else => fail Mistake.unreadable
  }
}

fn day_of(word: Str) -> Date { Date.parse(word) else fail Mistake.no_such_day }

fn time_of(word: Str) -> TimeOfDay {
  padded = if word.size == "9:30".size { "0{word}" } else { Text(word) }
  TimeOfDay.parse("{padded}:00") else fail Mistake.no_such_time
}
