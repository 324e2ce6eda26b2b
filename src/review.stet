// The review list: everything that was left out or guessed, as a spreadsheet.
import ./blocks { Block, Omission }
import ./doubts { Doubt, Topic }
import ./lines
import ./merging { Entry }
import ./migration { Migration }
import ./records { Record }
import ./sentences
import ./spreadsheet { Spreadsheet }
import ./wording

// The same finding in several places is one row.
pub data Finding {
  action: Text,
  topic: Text,
  entry: Text = "",
  text: Text,
  outcome: Text = "",
  advice: Text,
}

pub data Row { finding: Finding, places: List<Text>, answer: Text = "" }

table advice_for(reason: Omission) -> Str {
  :picture       => "Pictures aren't imported."
  :embedded      => "Forms, frames and players aren't imported."
  :code          => "Scripts and styles aren't imported."
  :comment       => "This was in a comment, which readers didn't see."
  :hidden        => "This was hidden from readers."
  :struck_out    => "This was struck out."
  :unusable_link => "This link is malformed or runs a script. Its words were kept."
  :page_date     => "This line only gives a date to its page, or to the entries under it."
  :window_title  => "This is the page's <title>, which only names a page that has no heading."
  :label         => "This heading stood over several entries, or none."
  :decoration    => "This line has no words."
}

// A finding in one place.
data Note { finding: Finding, place: Text }

spec fn has_note(rows: [Row], note: Note) -> Bool {
  any row in rows { row.finding == note.finding and row.places.has(note.place) }
}

spec fn has_doubt(rows: [Row], doubt: Doubt, entry: Str) -> Bool {
  any row in rows {
    row.finding.is_about(doubt, entry) and row.places.has(doubt.place)
  }
}

spec fn Finding.is_about(self, doubt: Doubt, entry: Str) -> Bool {
  @action == doubt.topic.action
    and @topic == doubt.topic.name
    and @entry == entry
    and (doubt.topic is :event_day or (@text == doubt.text and @outcome == doubt.outcome))
}

// Whether a doubt of the copy at `at` is listed as it is. Of the guesses about a grown entry's kind
// or title, only those for its longest wording are.
spec fn is_due(entry: Entry, at: Int, doubt: Doubt) -> Bool {
  doubt.topic is not :kind | :title or at == entry.fullest_at or every one in entry.copies {
    one.particulars.wording == entry.fullest().particulars.wording
  }
}

spec fn has_omission(rows: [Row], text: Str, place: Text) -> Bool {
  any row in rows {
    row.finding.action == "omitted" and row.finding.text == text and row.places.has(place)
  }
}

pub spec fn has_checks_first(findings: [Finding]) -> Bool {
  every later in 0..findings.size {
    every earlier in 0..later {
      findings[later].action != "check" or findings[earlier].action == "check"
    }
  }
}

// `imported` has a record for each of the migration's entries. `file_doubts` are about files, and
// come from before any page was cut.
pub fn rows(migration: Migration, imported: [Record], file_doubts: [Doubt]) -> List<Row> {
  require imported.size == migration.entries.size

  // Each doubt has a row that names its place, and its entry if it has one.
  claim every doubt in file_doubts + migration.doubts { has_doubt(result, doubt, "") }
  claim every at, entry in migration.entries {
    every index, one in entry.copies {
      every doubt in one.doubts {
        if is_due(entry, index, doubt) { has_doubt(result, doubt, imported[at].id) }
      }
    }
  }

  // So has each block that was left out, with its text.
  claim every each in migration.omitted {
    has_omission(result, each.block.text(), each.block.place())
  }

  claim every block in migration.furniture { has_omission(result, block.text(), block.place()) }

  // Every row that needs a person is above every other row.
  claim has_checks_first(result.map(row => row.finding))

  doubts = all_doubts(migration, imported, file_doubts)
  omitted = migration.omitted.sorted_by(each => Int(each.reason))
  all = grouped(
    notes_of(doubts)
      + omitted.map(
        each => omission(
          each.block,
          each.reason.name,
          advice_for(each.reason),
          each.block.links().join(" "),
        )
      )
      + migration.furniture.map(block => omission(block, "furniture", furniture_advice))
  )
  with_look_alikes(all, imported)
}

const furniture_advice = "This repeats from page to page, as a menu, a banner or a footer does."

// `links` are the addresses that go with its words.
fn omission(block: Block, topic: Str, advice: Str, links: Str = "") -> Note {
  claim result.finding.action == "omitted"
  claim result.finding.text == block.text() and result.place == block.place()

  finding = Finding { action: "omitted", topic, text: block.text(), outcome: links, advice }
  Note { finding, place: block.place() }
}

// Returns each doubt with the id of its entry.
fn all_doubts(
  migration: Migration,
  imported: [Record],
  file_doubts: [Doubt],
) -> List<(Doubt, Text)> {
  require imported.size == migration.entries.size
  claim every doubt in file_doubts + migration.doubts { result.has((doubt, "")) }
  claim every at, entry in migration.entries { has_doubts_of(result, entry, imported[at].id) }

  var doubts: List<(Doubt, Text)> = (file_doubts + migration.doubts).map(doubt => (doubt, ""))
  for at, entry in migration.entries {
    invariant every done in 0..at {
      has_doubts_of(doubts, migration.entries[done], imported[done].id)
    }

    doubts.extend(doubts_of(entry).map(doubt => (doubt, imported[at].id)))
  }

  doubts
}

spec fn has_doubts_of(doubts: [(Doubt, Text)], entry: Entry, id: Text) -> Bool {
  every at, one in entry.copies {
    every doubt in one.doubts {
      if is_due(entry, at, doubt) { doubts.has((doubt, id)) }
    }
  }
}

fn notes_of(take doubts: List<(Doubt, Text)>) -> List<Note> {
  claim every pair in old doubts {
    any note in result {
      note.finding.is_about(pair.0, pair.1) and note.place == pair.0.place
    }
  }

  claim has_checks_first(result.map(note => note.finding))

  doubts.sort_by_int(((doubt, _)) => Int(doubt.topic))

  // An event's day is one guess, so it's worded alike for all of its repeats.
  var first_days = Map<Text, Doubt>()
  for (doubt, entry) in reverse doubts {
    if doubt.topic is :event_day { first_days[entry] = doubt }
  }

  doubts.map(((doubt, entry)) => {
    topic = doubt.topic
    model = if topic is :event_day { first_days[entry] } else { doubt }
    finding = Finding {
      action: topic.action,
      topic: topic.name,
      entry,
      text: model.text,
      outcome: model.outcome,
      advice: topic.advice,
    }

    Note { finding, place: doubt.place }
  })
}

// Returns a row for each finding, in the order of their first notes.
fn grouped(notes: [Note]) -> List<Row> {
  claim every note in notes { has_note(result, note) }
  claim if has_checks_first(notes.map(note => note.finding)) {
    has_checks_first(result.map(row => row.finding))
  }

  var all = List<Row>(), positions = Map<Finding, Int>()
  for at, note in notes {
    invariant every finding, position in positions {
      0 <= position < all.size and all[position].finding == finding
    }

    invariant every done in 0..at { has_note(all, notes[done]) }
    invariant every row in all {
      any done in 0..at { notes[done].finding == row.finding }
    }

    if positions.get(note.finding) is some(position) {
      all[position].places.push(note.place)
    } else {
      positions[note.finding] = all.size
      all.push(Row { finding: note.finding, places: [note.place] })
    }
  }

  all
}

spec fn has_due_doubts(doubts: [Doubt], entry: Entry) -> Bool {
  every at, one in entry.copies {
    every doubt in one.doubts {
      if is_due(entry, at, doubt) { doubts.has(doubt) }
    }
  }
}

fn doubts_of(entry: Entry) -> List<Doubt> {
  claim has_due_doubts(result, entry)

  var all = if entry.has_grown() {
    grown_doubts(entry)
  } else {
    entry.copies.flat_map(one => one.doubts)
  }

  all.sort_by(doubt => doubt.is_minor)
  for block in entry.fullest().blocks {
    for link in block.links() {
      if link.starts_with("/") {
        all.push(Doubt { topic: :old_link, place: block.place(), text: link })
      }
    }
  }

  if entry.copies.size > 1 {
    outcome = added_words(entry)
    all.extend(entry.copies.map(one => Doubt {
      topic: :merged,
      place: one.blocks[0].place(),
      text: entry.fullest().title,
      outcome,
    }))
  }

  all
}

// A guess about the kind or the title is one row, however the longest wording's copies are written.
fn grown_doubts(entry: Entry) -> List<Doubt> {
  require entry.has_grown()
  claim has_due_doubts(result, entry)

  var all = List<Doubt>(), models = Map.of(entry.fullest().doubts, doubt => (doubt.topic, doubt))
  for at, one in entry.copies {
    invariant every done in 0..at {
      every doubt in entry.copies[done].doubts {
        if doubt.topic is not :kind | :title or done == entry.fullest_at { all.has(doubt) }
      }
    }

    is_fullest = at == entry.fullest_at
    all.extend(one.doubts.filter(doubt => is_fullest or doubt.topic is not :kind | :title))
    if is_fullest or entry.has_outgrown(one) { continue }
    for doubt in one.doubts.filter(each => each.topic is :kind | :title) {
      all.push(Doubt { ..models.get_or_insert(doubt.topic, doubt), place: doubt.place })
    }
  }

  all
}

// All that an entry has gained since its shortest wording.
fn added_words(entry: Entry) -> Text {
  if not entry.has_grown() { return "" }
  shortest = entry.copies.min_by(one => one.phrasing.words.size) else panic("it has copies")
  sentences.added_words(shortest.blocks, entry.fullest().blocks)
}

// These rows are made whole, since a doubt for each entry would copy the ids of all the others.
fn with_look_alikes(take all: List<Row>, imported: [Record]) -> List<Row> {
  claim every row in old all { result.has(row) }
  claim if has_checks_first((old all).map(row => row.finding)) {
    has_checks_first(result.map(row => row.finding))
  }

  earlier = Topic.all.filter(topic => Int(topic) < Int(Topic.look_alike)).map(topic => topic.name)
  at = all.find_where(row => row.finding.action != "check" or not earlier.has(row.finding.topic))
  later = all.split_off(at else all.size)
  all + look_alikes(imported) + later
}

// Finds the entries that share a title, unless they're events on different days.
fn look_alikes(imported: [Record]) -> List<Row> {
  claim every row in result { row.finding.action == "check" }

  var found = List<Row>()
  for _, group in imported.group_by(
    record => (wording.normalized(lines.parse(record.title, none)), record.date)
  ) {
    if group.size == 1 { continue }
    topic = Topic.look_alike
    finding = Finding {
      action: topic.action,
      topic: topic.name,
      entry: group[0].id,
      text: group[0].title,
      outcome: group.map(record => record.id).join(" "),
      advice: topic.advice,
    }

    places = group.map(record => "{record.sources[0].page}:{record.sources[0].first_line}")
    found.push(Row { finding, places })
  }

  found
}

const places_shown = 20  // A footer may be on more pages than a spreadsheet's cell can name.

pub fn to_csv(all: [Row]) -> Text {
  claim spreadsheet.is_safe(result)

  var sheet = Spreadsheet([
    "action", "topic", "text", "outcome", "advice", "entry", "times", "where", "answer",
  ])
  for row in all {
    var shown = row.places.first_items(places_shown).join(", ")
    if row.places.size > places_shown { shown.add(" and {row.places.size - places_shown} more") }
    found = row.finding
    sheet.add([
      found.action,
      found.topic,
      found.text,
      found.outcome,
      found.advice,
      found.entry,
      "{row.places.size}",
      shown,
      row.answer,
    ])
  }

  sheet.into_text()
}
