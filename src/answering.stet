// Applies my answers to the import, and makes the new review list.
import ./amending { Request }
import ./answers { Answer, Problem, Refusal }
import ./changes
import ./matching { Key }
import ./losses
import ./merging { Entry }
import ./records { Record }
import ./review { Finding, Row }

// `used` and `stale` count my rows.
pub data Outcome { imported: List<Record>, rows: List<Row>, used: Int = 0, stale: Int = 0 }

spec fn names(answer: Answer, id: Text) -> Bool {
  answer.entry == id or (changes.parse(answer.text) returns asked and asked.has(:merge(id)))
}

// Whether a row is on the list, as it was or marked as answered.
spec fn keeps(all: [Row], row: Row) -> Bool {
  any each in all {
    each == row
      or each.places == row.places and each.finding == Finding { ..row.finding, action: "answered" }
  }
}

// `imported` has a record for each entry. It and `rows` are what would be written without answers.
pub fn apply(mine: [Answer], entries: [Entry], imported: [Record], rows: [Row]) -> Outcome {
  require imported.size == entries.size

  // No answer changes an id, `html` or `dates_mentioned`, or merges what differs in a date or a
  // time.
  claim if succeeds {
    every record in result.imported {
      any at in 0..imported.size { amending.is_faithful(record, entries, imported, at) }
    }
  }

  // An entry is as it was, unless an answer is about it or merges it.
  claim if succeeds {
    every record in imported {
      result.imported.has(record) or any answer in mine { names(answer, record.id) }
    }
  }

  // An entry's title and text are each still imported, or else reported.
  claim if succeeds {
    every at, record in imported {
      losses.has_row(result.rows, record.id, losses.words_of(entries[at]))
        or any kept in result.imported {
          kept.id == record.id
            and kept.html == record.html
            and (kept.title == record.title or losses.has_row(result.rows, record.id, record.title))
        }
    }
  }

  // No row is lost, and those that need a person stay at the top.
  claim if succeeds {
    every row in rows { keeps(result.rows, row) }
  }

  claim if succeeds and review.has_checks_first(rows.map(row => row.finding)) {
    review.has_checks_first(result.rows.map(row => row.finding))
  }

  sorted = sort_out(mine, matching.keys_of(rows, imported))
  fates = amending.amend(entries, imported, sorted.requests) catch e {
    fail refusal(sorted.problems + e.problems)
  }

  if not sorted.problems.is_empty() { fail refusal(sorted.problems) }
  kept = fates.filter_map(fate => fate.record())
  Outcome {
    rows: new_list(rows, sorted, kept, losses.rows(entries, imported, fates)),
    imported: kept,
    used: sorted.matched.size,
    stale: sorted.stale.size,
  }
}

fn refusal(problems: [Problem]) -> Refusal {
  Refusal { problems: problems.sorted_by(problem => problem.rows.min() else 0) }
}

data Match { key: Key, answer: Text }

data Sorted {
  matched: List<Match> = [],
  stale: List<Answer> = [],
  requests: List<Request> = [],
  problems: List<Problem> = [],
}

fn sort_out(mine: [Answer], keys: Set<Key>) -> Sorted {
  claim every request in result.requests {
    any answer in mine {
      answer.entry == request.entry
        and changes.parse(answer.text) returns asked
        and asked.has(request.change)
    }
  }

  var sorted = Sorted {}
  for answer in mine {
    asked = changes.parse(answer.text) catch mistake {
      sorted.problems.push(Problem { rows: [answer.row], reason: mistake.reason })
      continue
    }

    if answer.entry.is_empty() and not asked.is_empty() {
      reason = "a row with no entry can only be answered with ok"
      sorted.problems.push(Problem { rows: [answer.row], reason })
    } else if matching.find(answer, keys) is some(key) {
      sorted.matched.push(Match { key, answer: answer.text })
      sorted.requests.extend(asked.map(change => Request {
        row: answer.row,
        entry: answer.entry,
        change,
      }))
    } else if not asked.is_empty() {
      sorted.stale.push(answer)
    }
  }

  sorted
}

// The rows that come from my file are sorted, so that its order makes no difference.
fn new_list(rows: [Row], sorted: Sorted, kept: [Record], lost: [Row]) -> List<Row> {
  claim every row in rows { keeps(result, row) }
  claim every row in lost { result.has(row) }
  claim if review.has_checks_first(rows.map(row => row.finding))
      and every row in lost { row.finding.action == "omitted" } {
    review.has_checks_first(result.map(row => row.finding))
  }

  (open, closed) = marked(rows, sorted.matched, kept)
  stale = sorted.stale.sorted_by(each => (each.entry, each.places, each.topic, each.text))
  added = sorted.matched
    .filter(each => each.key.topic.is_empty())
    .sorted_by(each => (each.key.entry, each.key.place, each.answer))
  stale.map(each => stale_row(each)) + open + lost + closed + added.map(each => added_row(each))
}

// Returns the rows that stay where they are, and those that go to the end.
fn marked(rows: [Row], matched: [Match], kept: [Record]) -> (List<Row>, List<Row>) {
  claim every row in rows { result.0.has(row) or keeps(result.1, row) }
  claim every row in result.1 { row.finding.action == "answered" }
  claim if review.has_checks_first(rows.map(row => row.finding)) {
    review.has_checks_first(result.0.map(row => row.finding))
  }

  var answers_by_key = Map<Key, Text>()
  for key, group in matched.group_by(each => each.key) {
    answers_by_key[key] = changes.combined(group.map(each => each.answer))
  }

  ids = Set.of(kept.map(record => record.id))
  var open = List<Row>(), closed = List<Row>()
  for at, row in rows {
    invariant every done in 0..at { open.has(rows[done]) or keeps(closed, rows[done]) }
    invariant every each in open {
      any done in 0..at { rows[done] == each }
    }

    if answers_by_key.get(matching.key_of(row)) is some(answer) {
      closed.push(answered(row, answer))
    } else if not row.finding.entry.is_empty() and not ids.has(row.finding.entry) {
      closed.push(answered(row, ""))
    } else {
      open.push(row)
    }
  }

  (open, closed)
}

fn answered(take row: Row, answer: Text) -> Row {
  row.finding.action = "answered"
  row.answer = answer
  row
}

fn added_row(added: Match) -> Row {
  advice = "This row was added by hand."
  finding = Finding { action: "answered", topic: "", entry: added.key.entry, text: "", advice }
  Row { finding, places: [added.key.place], answer: added.answer }
}

fn stale_row(answer: Answer) -> Row {
  finding = Finding {
    action: "check",
    topic: "stale_answer",
    entry: answer.entry,
    text: answer.text,
    outcome: answer.topic,
    advice: "This answer matches no row, so it wasn't used.",
  }

  Row { finding, places: [answer.places] }
}
