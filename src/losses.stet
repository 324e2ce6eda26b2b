// Reports the words that my answers take out of the import.
import ./amending { Fate }
import ./merging { Entry }
import ./records { Record }
import ./review { Finding, Row }

table Loss    | advice: Str {
  dropped     | "An answer left this entry out."
  merged_away | "An answer made this entry a repeat of another, whose words were kept."
  old_title   | "An answer replaced this title."
}

// Whether an entry's words are reported if it's gone, and its title if that was replaced.
pub spec fn is_reported(all: [Row], entry: Entry, record: Record, fate: Fate) -> Bool {
  if fate is :kept(kept) {
    kept.title == record.title or has_row(all, record.id, record.title)
  } else {
    has_row(all, record.id, words_of(entry))
  }
}

pub spec fn has_row(all: [Row], id: Text, text: Text) -> Bool {
  any row in all {
    row.finding.action == "omitted" and row.finding.entry == id and row.finding.text == text
  }
}

// `imported` has each entry's record as it was before the answers.
pub fn rows(entries: [Entry], imported: [Record], fates: [Fate]) -> List<Row> {
  require imported.size == entries.size and fates.size == entries.size
  claim every at, entry in entries { is_reported(result, entry, imported[at], fates[at]) }
  claim every row in result { row.finding.action == "omitted" }

  var all = List<Row>()
  for at, entry in entries {
    record = imported[at]
    match fates[at] {
      :kept(kept) => if kept.title != record.title {
        all.push(row_of(:old_title, entry, record.id, record.title))
      }
      :dropped => all.push(row_of(:dropped, entry, record.id, words_of(entry), links_of(entry)))
      :merged_away =>
        all.push(row_of(:merged_away, entry, record.id, words_of(entry), links_of(entry)))
    }
  }

  all
}

fn row_of(loss: Loss, entry: Entry, id: Text, text: Text, links: Text = "") -> Row {
  finding = Finding {
    action: "omitted",
    topic: loss.name,
    entry: id,
    text,
    outcome: links,
    advice: loss.advice,
  }

  Row { finding, places: entry.copies.map(one => one.blocks[0].place()) }
}

// Its text, after whatever the import would have shown from above it.
pub fn words_of(entry: Entry) -> Text {
  fullest = entry.fullest()
  text = fullest.blocks.map(block => block.text()).join(" ")
  above = Set.of([fullest.section, some(fullest.title), fullest.dateline].filter_map(part => part))
    .keys()
    .filter(part => not text.contains(part.trim_suffix("…")))
  (above + [text]).join(" ")
}

fn links_of(entry: Entry) -> Text {
  Set.of(entry.fullest().blocks.flat_map(block => block.links())).keys().join(" ")
}
