// Finds an entry's title, or makes one up.
import unicode
import ./contexts { Context }
import ./doubts { Doubt }
import ./layout
import ./lines { Line }
import ./passages { Passage }
import ./sheets

pub data Title {
  text: Text,
  is_heading: Bool = false,     // It's the entry's first block, which says nothing more.
  is_from_above: Bool = false,  // It's a sermon's, and no part of its words.
  doubts: List<Doubt> = [],
}

pub fn title_of(entry: [Passage], context: Context) -> Title {
  match context.page.genre {
    :ordinary => from_heading(entry) else from_words(entry, context)
    :sermons => of_sermon(entry, context, later: none)
    :one_sermon(_) => of_sermon(entry, context, later: later_title(entry))
  }
}

fn of_sermon(entry: [Passage], context: Context, later: Text?) -> Title {
  var title = later.map(text => guessed(text, entry))
    else from_heading(entry)
    else from_dateline(entry, context)
    else from_words(entry, context)
  title.is_from_above = not title.is_heading
    and (context.setting.dateline?.text == title.text or context.page.title == title.text)
  title
}

fn from_heading(entry: [Passage]) -> Title? {
  first = entry[0]
  if not first.block.looks_like_heading() or first.line.other_words().is_empty() { return none }
  Title {
    text: first.line.text,
    is_heading: first.block.link_labels().is_empty() and entry.size > 1,
  }
}

fn from_dateline(entry: [Passage], context: Context) -> Title? {
  dateline = try context.setting.dateline
  if dateline.is_title { guessed(dateline.text, entry) } else { none }
}

// The title of an entry that has no heading.
fn from_words(entry: [Passage], context: Context) -> Title {
  first = entry[0]
  if first.block.lead_in() is some(lead) and not lines.parse(lead, none).other_words().is_empty() {
    return Title { text: unicode.trim_where(lead, c => c is ' ' | ':' | '.' | '-' | '–' | '—') }
  }

  page_title = if context.page.kind is :single { context.page.title } else { none }
  text = page_title
    else entry.first_items(2).filter_map(passage => opening_words(passage.line)).first()
    else context.section
    else first.line.text
  guessed(text, entry)
}

fn guessed(text: Text, entry: [Passage]) -> Title {
  Title { text, doubts: [Doubt { topic: :title, place: entry[0].block.place(), text }] }
}

// A sermon's title may come after a lesser line, such as "Preached on 15 September".
fn later_title(entry: [Passage]) -> Text? {
  top = entry.first_items(sheets.longest_head)
  text = top.find_where(each => each.line.text.ends_with(".") or each.line.text.ends_with(","))
  above = min(layout.rank_of(entry[0].block), layout.bold_rank)
  top[..text else top.size].first_where(
    each => layout.rank_of(each.block) < above and each.line.dates.is_empty()
  )?.line.text
}

const words_in_title = 10

// The start of the line's first sentence, after any date and time that open it.
fn opening_words(line: Line) -> Text? {
  first = try line.other_words().first_where(word => word.text is not "at" | "from" | "to")
  start = if line.starts_with_date() or line.starts_with_time() { first.start } else { 0 }
  sentence = line.text[start..].cut_text(". ").0.trim_suffix(".")
  words = unicode.words(sentence)
  if words.size <= words_in_title { sentence } else { "{words[..words_in_title].join(" ")}…" }
}
