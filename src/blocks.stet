// A block is one line of a page as a reader sees it: a heading, a paragraph, a list item, a table
// row or the text between two line breaks. It's the unit that the program accounts for.
import unicode

// An address that can't run a script. One within the old site is a path from its top: /rota.pdf.
pub type Link = Text where is_safe_link(it)

fn is_safe_link(address: Str) -> Bool {
  address.starts_with("/")
    or address.cut(':').0.lower_ascii() is "http" | "https" | "mailto" | "tel"
}

// A run of text in one style.
pub data Span {
  text: Text,
  link: Link? = none,
  is_bold: Bool = false,
  is_italic: Bool = false,
  // Those that follow a row's " | ". They're shown, and are no part of its text.
  empty_cells: Int = 0,
}

// What separates a block from the one before it.
pub type Gap = line_break | paragraph | rule

pub type Role = paragraph | heading(Int) | list_item

// An item of a numbered list. `list` and `id` tell its list and itself from the others on its page.
pub data Step { list: Int, id: Int, number: Int }

pub data Block {
  page: Text,
  line: Int,
  spans: List<Span>,
  gap: Gap = :paragraph,
  role: Role = :paragraph,
  step: Step? = none,
  is_in_landmark: Bool = false,  // It's inside a <nav> or a <footer>.
  cell_count: Int = 0,  // How many cells have text, if it's a row of a data table.
  table: Int? = none,  // The innermost that it's in, of the tables in order of their ends.
}

// Whether the table that an earlier block is in has ended.
pub fn Block.is_past_table_of(self, earlier: Block) -> Bool {
  earlier.table is some(own) and (@table is not some(later) or later > own)
}

pub fn Block.text(self) -> Text { @spans.map(span => span.text).join("") }

pub fn Block.place(self) -> Text { "{@page}:{@line}" }

pub fn Block.links(self) -> List<Link> { Set.of(@spans.filter_map(span => span.link)).keys() }

pub fn Block.link_labels(self) -> List<Text> {
  @spans
    .chunks_by(span => span.link)
    .filter(run => run[0].link is not none)
    .map(run => run.map(span => span.text).join(""))
}

const longest_bold_heading = 100  // In bytes.

// Hand-edited pages often have a short bold line for a heading.
pub fn Block.looks_like_heading(self) -> Bool {
  text = @text()
  @role is :heading(_)
    or (text.size <= longest_bold_heading
      and not text.ends_with(".")
      and @spans[0].is_bold
      and @spans.all(span => span.is_bold or letter_count(span.text) == 0))
}

// The bold words that open a block and name its subject, as in "<b>Choir:</b> we need tenors".
pub fn Block.lead_in(self) -> Text? {
  size = try @spans.find_where(span => not span.is_bold)
  if size == 0 { none } else { @spans[..size].map(span => span.text).join("") }
}

pub fn letter_count(text: Str) -> Int { text.char_list().count(c => unicode.is_letter(c)) }

pub type Omission =
  | picture
  | embedded
  | code
  | comment
  | hidden
  | struck_out
  | unusable_link
  | page_date
  | window_title
  | label
  | decoration

pub data Omitted { reason: Omission, block: Block }
