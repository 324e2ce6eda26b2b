// Makes the changes that I ask for in the import, and finds those that can't be made.
import ./answers { Problem }
import ./changes { Change }
import ./passages { clock_text }
import ./records { Record }

// A change to the entry with this id, and the row that asks for it.
pub data Request { row: Int, entry: Text, change: Change }

// Two changes disagree if they differ, and have the same subject.
table subject_of(change: Change) -> Str {
  :kind(_)      => "kind"
  :days(_, _)   => "date"
  :times(_, _)  => "time"
  :published(_) => "published date"
  :title(_)     => "title"
  :drop         => "fate"
}

pub fn problems(imported: [Record], requests: [Request]) -> List<Problem> {
  by_entry = requests.group_by(request => request.entry)
  imported.flat_map(record => problems_with(record, by_entry.get(record.id) else return []))
}

fn problems_with(record: Record, requests: [Request]) -> List<Problem> {
  if fate_asked(requests) is some(fate) {
    if requests.all(request => request.change == fate) { return [] }
    return [problem(requests, "{record.id} is dropped or merged away, so it can't be changed too")]
  }

  var found = List<Problem>()
  for subject, group in requests.group_by(request => Text(subject_of(request.change))) {
    if group.any(request => request.change != group[0].change) {
      found.push(problem(group, "these disagree about the {subject} of {record.id}"))
    }
  }

  if requests.any(request => request.change is :times(_, _))
      and not may_be_event(record, requests) {
    concerned = requests.filter(request => request.change is :times(_, _) | :kind(_))
    found.push(problem(concerned, "{record.id} isn't an event, so it can't have a time"))
  }

  found
}

// The change that takes an entry out of the import, if there is one.
fn fate_asked(requests: [Request]) -> Change? {
  requests.first_where(request => request.change is :drop)?.change
}

fn may_be_event(record: Record, requests: [Request]) -> Bool {
  kinds =
    requests.filter_map(request => if request.change is :kind(kind) { some(kind) } else { none })
  if kinds.is_empty() { record.kind is :event } else { kinds.has(:event) }
}

fn problem(requests: [Request], reason: Text) -> Problem {
  Problem { rows: requests.map(request => request.row), reason }
}

pub type Fate = kept(Record) | dropped

pub fn Fate.record(self) -> Record? {
  if self is :kept(record) { record } else { none }
}

// Returns a fate for each of `imported`. The requests are those that have no problems.
pub fn amend(imported: [Record], requests: [Request]) -> List<Fate> {
  by_entry = requests.group_by(request => request.entry)
  imported.map(record => {
    own = by_entry.get(record.id) else return Fate.kept(record)
    if fate_asked(own) is none { :kept(amended(record, own)) } else { :dropped }
  })
}

fn amended(take record: Record, requests: [Request]) -> Record {
  for request in requests {
    match request.change {
      :kind(kind) => {
        record.kind = kind
        if kind is not :event {
          record = Record { ..record, date: none, end_date: none, time: none, end_time: none }
        }
      }
      :days(first, last) => {
        record.date = first
        record.end_date = last
      }
      :times(start, end) => {
        record.time = clock_text(start)
        record.end_time = end.map(time => clock_text(time))
      }
      :published(day) => record.published = "{day}"
      :title(title) => record.title = title
      :drop => panic("an entry that's gone isn't amended")
    }
  }

  record
}
