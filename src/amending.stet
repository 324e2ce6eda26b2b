// Makes the changes that I ask for in the import, and refuses those that can't be made.
import ./answers { Problem, Refusal }
import ./changes { Change }
import ./merging { Entry }
import ./occasions { Occasion }
import ./passages { clock_text }
import ./records { Record }

// A change to the entry with this id, and the row that asks for it.
pub data Request { row: Int, entry: Text, change: Change }

pub type Fate = kept(Record) | dropped | merged_away

pub fn Fate.record(self) -> Record? {
  if self is :kept(record) { record } else { none }
}

// Whether a record has the id and the words of the one at `at`, and was merged with no entry whose
// pages give other dates or times.
pub spec fn is_faithful(record: Record, entries: [Entry], imported: [Record], at: Int) -> Bool {
  0 <= at < imported.size
    and imported.size == entries.size
    and record.id == imported[at].id
    and record.html == imported[at].html
    and record.dates_mentioned == imported[at].dates_mentioned
    and every source in imported[at].sources { record.sources.has(source) }
    and every source in record.sources {
      any other in 0..imported.size {
        imported[other].sources.has(source)
          and (other == at or occasions.is_simultaneous(entries[at], entries[other]))
      }
    }
}

pub spec fn Request.names(self, id: Text) -> Bool { @entry == id or @change == :merge(id) }

// `imported` has a record for each entry, and the result has a fate for each.
pub fn amend(entries: [Entry], imported: [Record], requests: [Request]) -> List<Fate> {
  require imported.size == entries.size
  claim if succeeds { result.size == imported.size }
  claim if succeeds {
    every at, fate in result {
      if fate is :kept(record) { is_faithful(record, entries, imported, at) }
    }
  }

  // An entry that isn't named is left as it was.
  claim if succeeds {
    every at, record in imported {
      result[at] == :kept(record) or any request in requests { request.names(record.id) }
    }
  }

  var (plans, problems) = plans_of(imported, requests)
  var fates = List<Fate>()
  for at, plan in plans {
    invariant if problems.is_empty() {
      fates.size == at and every done, fate in fates {
        (not plans[done].requests.is_empty() or fate == :kept(imported[done]))
          and if fate is :kept(record) { is_faithful(record, entries, imported, done) }
      }
    }

    fates.push(fate_of(entries, imported, at, plan) catch refusal {
      problems.extend(refusal.problems)
      continue
    })
  }

  if not problems.is_empty() { fail Refusal { problems } }
  fates
}

// All that's asked of one entry.
data Plan { requests: List<Request> = [], repeats: List<Repeat> = [] }

// The position of an entry that's to be merged into another, and the row that says so.
data Repeat { at: Int, row: Int }

fn plans_of(imported: [Record], requests: [Request]) -> (List<Plan>, List<Problem>) {
  claim result.0.size == imported.size
  claim every at, plan in result.0 {
    plan.requests.is_empty() or any request in requests { request.names(imported[at].id) }
  }

  var positions = Map<Text, Int>()
  for at, record in imported {
    invariant every id, position in positions { 0 <= position < at and imported[position].id == id }

    positions[record.id] = at
  }

  var plans = List.filled(imported.size, Plan {}), problems = List<Problem>()
  for request in requests {
    own = positions[request.entry]
    plans[own].requests.push(request)
    :merge(id) = request.change else continue
    if id == request.entry {
      problems.push(problem([request], "{id} can't be merged with itself"))
    } else if positions.get(id) is some(at) {
      plans[own].repeats.push(Repeat { at, row: request.row })
      plans[at].requests.push(Request {
        row: request.row,
        entry: id,
        change: :merge_into(request.entry),
      })
    } else {
      problems.push(problem([request], "no entry has the id {id}"))
    }
  }

  (plans, problems)
}

fn fate_of(entries: [Entry], imported: [Record], at: Int, plan: Plan) -> Fate {
  require imported.size == entries.size
  claim if fails Refusal(refusal) { not refusal.problems.is_empty() }
  claim if plan.requests.is_empty() { succeeds and result == :kept(imported[at]) }
  claim if succeeds and result is :kept(record) { is_faithful(record, entries, imported, at) }

  record = imported[at]
  if plan.requests.is_empty() { return :kept(record) }
  repeats = Set.of(plan.repeats.map(repeat => repeat.at).sorted()).keys()
  var problems = problems_with(record, plan.requests)
  if not occasions.may_merge(entries, at, repeats) {
    reason = "the pages don't give {record.id} and its repeats the same dates and times"
    problems.push(Problem { rows: rows_at_odds(entries, at, plan.repeats), reason })
  }

  if not problems.is_empty() { fail Refusal { problems } }
  match fate_asked(plan.requests) {
    some(:drop) => :dropped
    some(_) => :merged_away
    none => :kept(amended(with_repeats(entries, imported, at, repeats), plan.requests))
  }
}

// The rows whose repeats differ from the entry, or all of them if they only differ from each other.
fn rows_at_odds(entries: [Entry], at: Int, repeats: [Repeat]) -> List<Int> {
  own = Occasion(entries[at])
  odd = repeats.filter(repeat => not occasions.coincide(own, [Occasion(entries[repeat.at])]))
  if odd.is_empty() { repeats.map(repeat => repeat.row) } else { odd.map(repeat => repeat.row) }
}

fn with_repeats(entries: [Entry], imported: [Record], at: Int, repeats: [Int]) -> Record {
  var record = copy imported[at]
  record.sources.extend(repeats.flat_map(each => imported[each].sources))
  dates = ([at] + repeats).filter_map(each => entries[each].first().published)
  record.published = dates.min_by(date => date.day_of_issue())?.text()
  record
}

fn amended(take record: Record, requests: [Request]) -> Record {
  claim result.id == old record.id and result.sources == old record.sources
  claim result.html == old record.html and result.dates_mentioned == old record.dates_mentioned

  for request in requests {
    match request.change {
      :kind(kind) => {
        record.kind = kind
        if kind is not :event {
          record = Record { ..record, date: none, end_date: none, time: none, end_time: none }
        }
      }
      :days(first, last) => {
        record.date = first
        record.end_date = last
      }
      :times(start, end) => {
        record.time = clock_text(start)
        record.end_time = end.map(time => clock_text(time))
      }
      :published(day) => record.published = "{day}"
      :title(title) => record.title = title
      :merge(_) | :drop | :merge_into(_) => {}
    }
  }

  record
}

type Subject = kind | date | time | publication | title

// Two changes disagree if they differ, and have the same subject.
table subject_of(change: Change) -> Subject? {
  :kind(_)                             => :kind
  :days(_, _)                          => :date
  :times(_, _)                         => :time
  :published(_)                        => :publication
  :title(_)                            => :title
  :merge(_) or :drop or :merge_into(_) => none
}

fn problems_with(record: Record, requests: [Request]) -> List<Problem> {
  if fate_asked(requests) is some(fate) {
    if requests.all(request => request.change == fate) { return [] }
    return [problem(requests, "{record.id} is dropped or merged away, so it can't be changed too")]
  }

  var found = List<Problem>()
  for each, group in requests.group_by(request => subject_of(request.change)) {
    if each is some(subject) and group.any(request => request.change != group[0].change) {
      found.push(problem(group, "these disagree about the {subject.name} of {record.id}"))
    }
  }

  if requests.any(request => request.change is :times(_, _))
      and not may_be_event(record, requests) {
    concerned = requests.filter(request => request.change is :times(_, _) | :kind(_))
    found.push(problem(concerned, "{record.id} isn't an event, so it can't have a time"))
  }

  found
}

// The change that takes an entry out of the import, if there is one.
fn fate_asked(requests: [Request]) -> Change? {
  requests.first_where(request => request.change is :drop | :merge_into(_))?.change
}

fn may_be_event(record: Record, requests: [Request]) -> Bool {
  kinds =
    requests.filter_map(request => if request.change is :kind(kind) { some(kind) } else { none })
  if kinds.is_empty() { record.kind is :event } else { kinds.has(:event) }
}

fn problem(requests: [Request], reason: Text) -> Problem {
  Problem { rows: requests.map(request => request.row), reason }
}
