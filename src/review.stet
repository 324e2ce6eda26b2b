// The review list: everything that was left out or guessed, as a spreadsheet.
import csv
import ./blocks { Block, Omission }
import ./doubts { Doubt, Topic }
import ./lines
import ./merging { Entry }
import ./migration { Migration }
import ./records { Record }
import ./wording

// The same finding in several places is one row.
pub data Finding {
  action: Text,
  topic: Text,
  entry: Text = "",
  text: Text,
  outcome: Text = "",
  advice: Text,
}

pub data Row { finding: Finding, places: List<Text> }

table advice_for(reason: Omission) -> Str {
  :picture       => "Pictures aren't imported."
  :embedded      => "Forms, frames and players aren't imported."
  :code          => "Scripts and styles aren't imported."
  :comment       => "This was in a comment, which readers didn't see."
  :hidden        => "This was hidden from readers."
  :struck_out    => "This was struck out."
  :unusable_link => "This link is malformed or runs a script. Its words were kept."
  :page_date     => "This line only gives a date to its page, or to the entries under it."
  :window_title  => "This is the page's <title>, which only names a page that has no heading."
  :label         => "This heading stood over several entries, or none."
  :decoration    => "This line has no words."
}

// `imported` has a record for each of the migration's entries. `file_doubts` are about files, and
// come from before any page was cut.
pub fn rows(migration: Migration, imported: [Record], file_doubts: [Doubt]) -> List<Row> {
  require imported.size == migration.entries.size

  var doubts: List<(Doubt, Text)> = (file_doubts + migration.doubts).map(doubt => (doubt, ""))
  for at, entry in migration.entries {
    doubts.extend(doubts_of(entry).map(doubt => (doubt, imported[at].id)))
  }

  doubts.extend(look_alikes(imported))
  doubts.sort_by_int(((doubt, _)) => Int(doubt.topic))

  var places = Map<Finding, List<Text>>()
  for (doubt, entry) in doubts {
    topic = doubt.topic
    finding = Finding {
      action: topic.action,
      topic: topic.name,
      entry,
      text: doubt.text,
      outcome: doubt.outcome,
      advice: topic.advice,
    }

    places.get_or_insert(finding, []).push(doubt.place)
  }

  for each in migration.omitted.sorted_by(each => Int(each.reason)) {
    finding = Finding {
      action: "omitted",
      topic: each.reason.name,
      text: each.block.text(),
      advice: advice_for(each.reason),
    }

    places.get_or_insert(finding, []).push(each.block.place())
  }

  for block in migration.furniture {
    finding = Finding {
      action: "omitted",
      topic: "furniture",
      text: block.text(),
      advice: "This repeats from page to page, as a menu, a banner or a footer does.",
    }

    places.get_or_insert(finding, []).push(block.place())
  }

  places.map((finding, all) => Row { finding, places: all })
}

fn doubts_of(entry: Entry) -> List<Doubt> {
  var all = entry.copies.flat_map(one => one.doubts)
  for block in entry.first().blocks {
    for link in Set.of(block.spans.filter_map(span => span.link)) {
      if link.starts_with("/") {
        all.push(Doubt { topic: :old_link, place: block.place(), text: link })
      }
    }
  }

  if entry.copies.size > 1 {
    all.extend(entry.copies.map(one => Doubt {
      topic: :merged,
      place: one.blocks[0].place(),
      text: entry.first().title,
    }))
  }

  all
}

// Finds the entries that share a title, unless they're events on different days.
fn look_alikes(imported: [Record]) -> List<(Doubt, Text)> {
  var found = List<(Doubt, Text)>()
  for _, group in imported.group_by(
    record => (wording.normalized(lines.parse(record.title, none)), record.date)
  ) {
    if group.size == 1 { continue }
    for record in group {
      place = "{record.sources[0].page}:{record.sources[0].first_line}"
      found.push((Doubt { topic: :look_alike, place, text: group[0].title }, group[0].id))
    }
  }

  found
}

const places_shown = 20  // A footer may be on more pages than a spreadsheet's cell can name.

pub fn to_csv(all: [Row]) -> Text {
  var sheet = csv.Writer.for_people(',')
  sheet.write_row(["action", "topic", "text", "outcome", "advice", "entry", "times", "where"])
  for row in all {
    var shown = row.places.first_items(places_shown).join(", ")
    if row.places.size > places_shown { shown.add(" and {row.places.size - places_shown} more") }
    found = row.finding
    sheet.write_row([
      found.action,
      found.topic,
      found.text,
      found.outcome,
      found.advice,
      found.entry,
      "{row.places.size}",
      shown,
    ])
  }

  "\u{feff}{sheet.take_text()}"  // Without this mark, Excel doesn't read the file as UTF-8.
}
