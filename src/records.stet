// The entries as a content system takes them, in JSON or in CSV.
import json { Json }
import markup
import time { Date }
import unicode
import ./announcements { Announcement }
import ./blocks { Block, Role, Span }
import ./kinds { Kind }
import ./merging { Entry }
import ./passages { clock_text }
import ./spreadsheet { Spreadsheet }

pub data Record {
  id: Text,
  kind: Kind,
  title: Text,
  section: Text?,
  published: Text?,
  date: Date?,
  end_date: Date?,
  time: Text?,
  end_time: Text?,
  dates_mentioned: List<Date>,
  html: Text,
  sources: List<Source>,
}

// One appearance of an entry on the old site.
pub data Source { page: Text, first_line: Int, last_line: Int, published: Text? }

data Import { entries: List<Record> }
Import is Json

pub fn to_json(records: [Record]) -> Text {
  "{json.pretty(json.encode(Import { entries: records }))}\n"
}

pub fn to_csv(records: [Record]) -> Text {
  claim spreadsheet.is_safe(result)

  var sheet = Spreadsheet([
    "id", "kind", "title", "section", "published", "date", "end_date", "time", "end_time", "html",
    "pages",
  ])
  for record in records {
    sheet.add([
      record.id,
      record.kind.name,
      record.title,
      record.section else "",
      record.published else "",
      record.date?.text() else "",
      record.end_date?.text() else "",
      record.time else "",
      record.end_time else "",
      record.html,
      Set.of(record.sources.map(source => source.page)).keys().join(", "),
    ])
  }

  sheet.into_text()
}

// Whether a record has its entry's kind, title and days and no others, and names the page of each
// of its copies.
spec fn shows(record: Record, entry: Entry) -> Bool {
  particulars = entry.fullest().particulars
  record.date == particulars.schedule?.date
    and record.end_date == particulars.schedule?.end_date
    and every date in record.dates_mentioned { particulars.days.has(:known(date)) }
    and every day in particulars.days {
      if day is :known(date) { record.dates_mentioned.has(date) }
    }
    and record.kind == entry.fullest().kind
    and record.title == entry.fullest().title
    and record.sources.size == entry.copies.size
    and every at, one in entry.copies { one.blocks.first()?.page == record.sources[at].page }
}

// Returns a record for each entry, in the same order.
pub fn of_entries(entries: [Entry]) -> List<Record> {
  claim result.size == entries.size
  claim every at, entry in entries { shows(result[at], entry) }

  // It's imported in its fullest wording, and with the day that it first came out.
  claim every at, entry in entries {
    result[at].html == body_of(entry.fullest()).into_text()
      and result[at].published == entry.copies[0].published?.text()
  }

  var uses_of_id = Map<Text, Int>(), records = List<Record>()
  for at, entry in entries {
    invariant records.size == at

    base = slug(entry.fullest())
    var id = base
    while uses_of_id.has(id) {
      uses_of_id.increment(base)
      id = "{base}-{uses_of_id[base]}"
    }

    uses_of_id[id] = 1
    records.push(record_of(entry, id))
  }

  records
}

const words_in_id = 8

fn slug(announcement: Announcement) -> Text {
  plain = unicode.nfkd(announcement.title).char_list().filter(c => Int(c) < 128 and c != '\'')
  spaced = plain
    .map(c => if c.is_digit() or unicode.is_letter(c) { "{c.lower_ascii()}" } else { " " })
    .join("")
  words = unicode.words(spaced).first_items(words_in_id).join("-")
  if words.is_empty() { announcement.kind.name } else { words }
}

fn record_of(entry: Entry, id: Text) -> Record {
  claim shows(result, entry)
  claim result.html == body_of(entry.fullest()).into_text()
  claim result.published == entry.copies[0].published?.text()

  fullest = entry.fullest()
  schedule = fullest.particulars.schedule else kinds.Schedule {}
  Record {
    id,
    kind: fullest.kind,
    title: fullest.title,
    section: fullest.section,
    published: entry.first().published?.text(),
    date: schedule.date,
    end_date: schedule.end_date,
    time: schedule.time.map(each => clock_text(each)),
    end_time: schedule.end_time.map(each => clock_text(each)),
    dates_mentioned: Set.of(fullest.particulars.days.filter_map(day => if day is :known(date) {
      some(date)
    } else {
      none
    })).keys(),
    html: body_of(fullest).into_text(),
    sources: entry.copies.map(one => Source {
      page: one.blocks[0].page,
      first_line: one.blocks[0].line,
      last_line: one.blocks[one.blocks.size - 1].line,
      published: one.published?.text(),
    }),
  }
}

// The markup is built anew from the text, so none of the old page's can get through.
fn body_of(announcement: Announcement) -> Html {
  var parts = List<Html>()
  if announcement.dateline is some(dateline) { parts.push("<p>{dateline}</p>") }
  body = announcement.blocks[if announcement.has_heading { 1 } else { 0 }..]
  var shown_steps = Set<Int>()
  for run in body.chunks_by(block => (block.role, is_numbered(block, announcement))) {
    if is_numbered(run[0], announcement) {
      parts.extend(numbered_lists(run, edit shown_steps))
      continue
    }

    texts = paragraphs(run)
    is_lone_item = body.size == 1 and run[0].role is :list_item
    match if is_lone_item { Role.paragraph } else { run[0].role } {
      :paragraph => for text in texts { parts.push("<p>{text}</p>") }
      :heading(level) => for text in texts {
        parts.push(if level <= 2 { "<h2>{text}</h2>" } else { "<h3>{text}</h3>" })
      }
      :list_item => {
        var items = List<Html>()
        for text in texts { items.push("<li>{text}</li>") }
        parts.push("<ul>{items}</ul>")
      }
    }
  }

  "{parts}"
}

fn is_numbered(block: Block, announcement: Announcement) -> Bool {
  step = block.step else return false
  is_cut_out = announcement.is_list_item and announcement.blocks[0].step?.list == step.list
  block.role is :list_item and not is_cut_out
}

// A list ends wherever its numbers don't follow on. `shown` has the ids of the steps so far, since
// a step may go on after a list of its own.
fn numbered_lists(run: [Block], edit shown: Set<Int>) -> List<Html> {
  var parts = List<Html>(), items = List<Html>(), start = 1
  for blocks in run.chunks_by(block => block.step) {
    step = blocks[0].step else panic("each block is numbered")
    is_resumed = shown.has(step.id)
    shown.add(step.id)
    if not items.is_empty() and (is_resumed or step.number != start + items.size) {
      parts.push(numbered_list(start, replace(edit items, [])))
    }

    var lines = List<Html>()
    for block in blocks {
      if not lines.is_empty() { lines.push("<br>") }
      lines.extend(block.spans.map(span => html_of(span)))
    }

    if is_resumed {
      parts.push("<p>{lines}</p>")
    } else {
      if items.is_empty() { start = step.number }
      items.push("<li>{lines}</li>")
    }
  }

  if not items.is_empty() { parts.push(numbered_list(start, items)) }
  parts
}

fn numbered_list(start: Int, items: List<Html>) -> Html {
  if start == 1 { "<ol>{items}</ol>" } else { "<ol start='{start}'>{items}</ol>" }
}

// Joins the blocks that only a line break separates.
fn paragraphs(run: [Block]) -> List<List<Html>> {
  var all = List<List<Html>>()
  for block in run {
    if block.gap is :line_break and not all.is_empty() {
      all[all.size - 1].push("<br>")
    } else {
      all.push([])
    }

    all[all.size - 1].extend(block.spans.map(span => html_of(span)))
  }

  all
}

fn html_of(span: Span) -> Html {
  var html: Html = "{span.text}{"| ".repeat(span.empty_cells)}"
  if span.is_italic { html = "<em>{html}</em>" }
  if span.is_bold { html = "<strong>{html}</strong>" }
  if span.link is some(link) { html = "<a href='{link}'>{html}</a>" }
  html
}
