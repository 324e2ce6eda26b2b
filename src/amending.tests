import ./results { results }

const news = """
  <h3>Fair</h3>5 - 6 October 2019, 2-4pm
  <h3>Roof</h3>It leaks
  """

fn entries() -> List<Entry> { results([("news-2019-09-15.htm", news)]).migrated.entries }

fn imported() -> List<Record> { records.of_entries(entries()) }

// The first answer is in row 2.
fn requests_of(all: [(Str, Str)]) -> List<Request> {
  var requests = List<Request>()
  for at, (entry, answer) in all {
    requests.extend(changes.parse(answer).map(change => Request { row: at + 2, entry, change }))
  }

  requests
}

fn shown(entry: Str, answer: Str) -> Text {
  requests = requests_of([(entry, answer)])
  record = amend(entries(), imported(), requests)
      .filter_map(fate => fate.record())
      .first_where(each => each.id == entry)
    else panic("it's kept")
  days = "{record.date?.text() else ""}/{record.end_date?.text() else ""}"
  "{record.kind.name} {days} {record.time else ""}/{record.end_time else ""}"
}

fn messages(all: [(Str, Str)]) -> List<Text> {
  requests = requests_of(all)
  _ = amend(entries(), imported(), requests) catch e {
    return e.problems.map(each => each.message())
  }

  []
}

test "a date or a time replaces its own start and end, and nothing else" {
  expect shown("fair", "ok") == "event 2019-10-05/2019-10-06 14:00/16:00"
  expect shown("fair", "date 2019-10-12") == "event 2019-10-12/ 14:00/16:00"
  expect shown("fair", "time 9:30") == "event 2019-10-05/2019-10-06 09:30/"
  expect shown("roof", "time 10:00 to 11:30; date 2019-10-12 to 2019-10-13")
    == "event 2019-10-12/2019-10-13 10:00/11:30"
}

test "a notice or standing information has no days or times" {
  kind = each("notice", "standing")
  expect shown("fair", kind) == "{kind} / /"
}

test "a title and a published date change only themselves" {
  [fair, roof] = imported() else panic("there are two entries")
  expect amend(entries(), imported(), requests_of([("fair", "published 2010-05-01; title Fete")]))
    == [:kept(Record { ..copy fair, title: "Fete", published: "2010-05-01" }), :kept(roof)]
}

test "answers may say the same thing twice, but may not disagree" {
  (one, other, subject) = each(
    ("date 2019-10-12", "date 2019-10-12 to 2019-10-13", "date"),
    ("time 10:00", "time 10:01", "time"),
    ("date 2019-10-12", "notice", "kind"),
    ("standing", "notice", "kind"),
    ("published 2019-01-01", "published 2019-01-02", "publication"),
    ("title Fete", "title fete", "title"),
  )
  expect messages([("fair", one), ("fair", one)]) == []
  expect messages([("fair", one), ("fair", "ok"), ("roof", "standing"), ("fair", other)])
    == ["row 2, row 5: these disagree about the {subject} of fair"]
}

test "only an event has a time" {
  expect messages([("roof", "time 10:00")])
    == ["row 2: roof isn't an event, so it can't have a time"]
  expect messages([("fair", "time 10:00"), ("fair", "title Fete"), ("fair", "notice")])
    == ["row 2, row 4: fair isn't an event, so it can't have a time"]
  expect messages([("roof", "time 10:00"), ("roof", "date 2019-10-12")]) == []
}

test "an entry that's dropped can't be changed too" {
  expect messages([("fair", "drop"), ("fair", "ok"), ("fair", "ok; drop")]) == []
  expect messages([
    ("fair", each("notice", "title Fair", "published 2019-09-15")),
    ("fair", "drop"),
  ]) == ["row 2, row 3: fair is dropped or merged away, so it can't be changed too"]
}
