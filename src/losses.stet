// Reports the words that my answers take out of the import.
import ./amending { Fate }
import ./merging { Entry }
import ./records { Record }
import ./review { Finding, Row }

table Loss    | advice: Str {
  dropped     | "An answer left this entry out."
  merged_away | "An answer made this entry a repeat of another, whose words were kept."
  old_title   | "An answer replaced this title."
}

// `imported` has each entry's record as it was before the answers.
pub fn rows(entries: [Entry], imported: [Record], fates: [Fate]) -> List<Row> {
  require imported.size == entries.size and fates.size == entries.size

  var all = List<Row>()
  for at, entry in entries {
    record = imported[at]
    match fates[at] {
      :kept(kept) => if kept.title != record.title {
        all.push(row_of(:old_title, entry, record.id, record.title))
      }
      :dropped => all.push(row_of(:dropped, entry, record.id, words_of(entry), links_of(entry)))
      :merged_away =>
        all.push(row_of(:merged_away, entry, record.id, words_of(entry), links_of(entry)))
    }
  }

  all
}

fn row_of(loss: Loss, entry: Entry, id: Text, text: Text, links: Text = "") -> Row {
  finding = Finding {
    action: "omitted",
    topic: loss.name,
    entry: id,
    text,
    outcome: links,
    advice: loss.advice,
  }

  Row { finding, places: entry.copies.map(one => one.blocks[0].place()) }
}

// Its text, after whatever the import would have shown from above it.
fn words_of(entry: Entry) -> Text {
  first = entry.first()
  text = first.blocks.map(block => block.text()).join(" ")
  above = Set.of([first.section, some(first.title), first.dateline].filter_map(part => part))
    .keys()
    .filter(part => not text.contains(part.trim_suffix("…")))
  (above + [text]).join(" ")
}

fn links_of(entry: Entry) -> Text {
  Set.of(entry.first().blocks.flat_map(block => block.links())).keys().join(" ")
}
