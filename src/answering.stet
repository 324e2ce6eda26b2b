// Applies my answers to the import, and makes the new review list.
import ./amending { Request }
import ./answers { Answer, Problem, Refusal }
import ./changes
import ./matching { Key }
import ./losses
import ./merging { Entry }
import ./records { Record }
import ./review { Finding, Row }

// `used` and `stale` count my rows.
pub data Outcome { imported: List<Record>, rows: List<Row>, used: Int = 0, stale: Int = 0 }

// `imported` has a record for each entry. It and `rows` are what would be written without answers.
pub fn apply(mine: [Answer], entries: [Entry], imported: [Record], rows: [Row]) -> Outcome {
  require imported.size == entries.size

  sorted = sort_out(mine, matching.keys_of(rows, imported))
  fates = amending.amend(entries, imported, sorted.requests) catch e {
    fail refusal(sorted.problems + e.problems)
  }

  if not sorted.problems.is_empty() { fail refusal(sorted.problems) }
  kept = fates.filter_map(fate => fate.record())
  Outcome {
    rows: new_list(rows, sorted, kept, losses.rows(entries, imported, fates)),
    imported: kept,
    used: sorted.matched.size,
    stale: sorted.stale.size,
  }
}

fn refusal(problems: [Problem]) -> Refusal {
  Refusal { problems: problems.sorted_by(problem => problem.rows.min() else 0) }
}

data Match { key: Key, answer: Text }

data Sorted {
  matched: List<Match> = [],
  stale: List<Answer> = [],
  requests: List<Request> = [],
  problems: List<Problem> = [],
}

fn sort_out(mine: [Answer], keys: Set<Key>) -> Sorted {
  var sorted = Sorted {}
  for answer in mine {
    asked = changes.parse(answer.text) catch mistake {
      sorted.problems.push(Problem { rows: [answer.row], reason: mistake.reason })
      continue
    }

    if answer.entry.is_empty() and not asked.is_empty() {
      reason = "a row with no entry can only be answered with ok"
      sorted.problems.push(Problem { rows: [answer.row], reason })
    } else if matching.find(answer, keys) is some(key) {
      sorted.matched.push(Match { key, answer: answer.text })
      sorted.requests.extend(asked.map(change => Request {
        row: answer.row,
        entry: answer.entry,
        change,
      }))
    } else if not asked.is_empty() {
      sorted.stale.push(answer)
    }
  }

  sorted
}

// The rows that come from my file are sorted, so that its order makes no difference.
fn new_list(rows: [Row], sorted: Sorted, kept: [Record], lost: [Row]) -> List<Row> {
  var answers_by_key = Map<Key, Text>()
  for key, group in sorted.matched.group_by(each => each.key) {
    answers_by_key[key] = changes.combined(group.map(each => each.answer))
  }

  ids = Set.of(kept.map(record => record.id))
  var open = List<Row>(), closed = List<Row>()
  for row in rows {
    if answers_by_key.get(matching.key_of(row)) is some(answer) {
      closed.push(answered(row, answer))
    } else if not row.finding.entry.is_empty() and not ids.has(row.finding.entry) {
      closed.push(answered(row, ""))
    } else {
      open.push(row)
    }
  }

  stale = sorted.stale.sorted_by(each => (each.entry, each.places, each.topic, each.text))
  added = sorted.matched
    .filter(each => each.key.topic.is_empty())
    .sorted_by(each => (each.key.entry, each.key.place, each.answer))
  stale.map(each => stale_row(each)) + open + lost + closed + added.map(each => added_row(each))
}

fn answered(take row: Row, answer: Text) -> Row {
  row.finding.action = "answered"
  row.answer = answer
  row
}

fn added_row(added: Match) -> Row {
  advice = "This row was added by hand."
  finding = Finding { action: "answered", topic: "", entry: added.key.entry, text: "", advice }
  Row { finding, places: [added.key.place], answer: added.answer }
}

fn stale_row(answer: Answer) -> Row {
  finding = Finding {
    action: "check",
    topic: "stale_answer",
    entry: answer.entry,
    text: answer.text,
    outcome: answer.topic,
    advice: "This answer matches no row, so it wasn't used.",
  }

  Row { finding, places: [answer.places] }
}
