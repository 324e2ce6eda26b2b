// Reads hand-edited HTML into blocks. Tags may be unclosed, badly nested or used only for looks.
import html
import unicode
import url
import html/appearance
import ./blocks { Block, Gap, Link, Omission, Omitted, Role, Span }
import ./numbering { Lists }
import ./tables { Cell, Grid, Slot }

pub data Page { path: Text, title: Text, blocks: List<Block>, omitted: List<Omitted> }

// An open element, with all that it inherits from those around it.
data Element {
  name: Text = "",
  link: Link? = none,
  is_bold: Bool = false,
  is_italic: Bool = false,
  is_in_landmark: Bool = false,
  keeps_line_breaks: Bool = false,
  role: Role = :paragraph,
  step: Int? = none,  // The id of the numbered item that it's in.
  omission: Omission? = none,
}

type Reader {
  page: Page,
  cells: List<Cell> = [],        // The cell of each of the page's blocks.
  cell: Cell = Cell {},          // It's kept apart from `open`, which a stray end tag may empty.
  outer_cells: List<Cell> = [],  // The one that each open table stands in.
  grid: Grid = Grid {},          // That of the innermost open table.
  outer_grids: List<Grid> = [],
  closed_grids: List<Grid> = [],
  lists: Lists = Lists(),  // These are kept apart from `open` too.
  steps: List<Int?> = [],  // The numbered item of each of the page's blocks.
  line: Int = 1,
  open: List<Element> = [],
  open_counts: Map<Text, Int> = Map(),  // So that a stray end tag needs no search.
  unfinished: Block? = none,
  has_space: Bool = false,  // Whitespace has come since the last character.
  gap: Gap = :paragraph,
}

pub fn read(path: Str, source: Str) -> Page {
  var reader = Reader { page: Page { path, title: "", blocks: [], omitted: [] } }
  var tokens = html.tokenizer(source), counted = 0, line = 1
  while tokens.next() is some(token) {
    reader.line = line
    match token {
      :start(tag) => reader.start(tag, tokens.position)
      :end(name) => reader.end(name)
      :text(text) => reader.add_text(text)
      :comment(text) => if not is_declaration(text) { reader.omit(:comment, text) }
    }

    line += source.bytes[counted..tokens.position].count(byte => byte == '\n')
    counted = tokens.position
  }

  reader.end_block(:paragraph)
  steps = reader.lists.steps()
  for at, id in reader.steps { reader.page.blocks[at].step = id.map(each => steps[each]) }

  ends = tables.positions(reader.closed_grids)
  for at, cell in reader.cells { reader.page.blocks[at].table = ends.get(cell.start) }

  grids = reader.closed_grids + reader.outer_grids + [reader.grid]
  Page { ..reader.page, blocks: tables.join_rows(reader.page.blocks, reader.cells, grids) }
}

fn is_declaration(comment: Str) -> Bool {
  comment.lower_ascii().starts_with("doctype") or comment.starts_with("?xml")
}

fn heading_level(name: Str) -> Int? {
  if name.size == 2 and name[0] == 'h' and name[1] is '1'..='6' { Int(name[1] - '0') } else { none }
}

// Any heading's end tag closes any other, as in a browser.
fn family(name: Str) -> Text {
  if heading_level(name) is none { name } else { "heading" }
}

fn is_block_element(name: Str) -> Bool {
  name is "p" | "div" | "heading" | "ul" | "ol" | "li" | "dl" | "dt" | "dd" | "table" | "tr" | "td"
    | "th" | "caption" | "blockquote" | "center" | "pre" | "address" | "section" | "article"
    | "header" | "footer" | "nav" | "main" | "aside" | "form" | "option" | "figure" | "figcaption"
    | "fieldset" | "details" | "summary" | "marquee" | "body"
}

fn Reader.current(self) -> Element { @open.last() else Element {} }

fn Reader.start(edit self, tag: html.Tag, offset: Int) {
  name = family(tag.name)
  if is_block_element(name) { @close_unended(name) }
  if name == "a" and not tag.foreign { @close_link() }
  match name {
    "br" => @break_line()
    "hr" => @end_block(:rule)
    "img" => @omit(:picture, @describe(tag))
    "iframe" | "frame" | "embed" | "object" | "video" | "audio" | "form" | "area" => {
      @omit(:embedded, @describe(tag))
    }
    "script" if tag.get("src") is not none => @omit(:code, @describe(tag))
    else => {}
  }

  if is_block_element(name) { @end_block(:paragraph) }
  if html.is_void(tag.name) or (tag.is_self_closing and (tag.foreign or name == "svg")) { return }
  var element = styled(@current(), tag)
  @start_table_part(tag, offset)
  if name == "ul" { @lists.open_bullets() }
  if name == "ol" {
    @lists.open_numbered(number_in(tag, "start"), tag.get("reversed") is not none)
  }

  if name == "li" and element.omission != :hidden {
    element.step = @lists.add_item(number_in(tag, "value"))
  }

  if name == "a" and tag.get("href") is some(href) {
    element.link = resolve_link(@page.path, href)
    if element.link is none { @omit(:unusable_link, href) }
  }

  @open_counts.increment(name)
  @open.push(element)
}

// HTML's own limits.
const widest_cell = 1000
const tallest_cell = 65_534

fn Reader.start_table_part(edit self, tag: html.Tag, offset: Int) {
  match tag.name {
    "table" => {
      @outer_cells.push(@cell)
      @outer_grids.push(replace(edit @grid, Grid {}))
    }
    "tr" => {
      @cell.row = offset
      @grid.rows.push([])
    }
    "td" | "th" => {
      @cell.start = offset
      if @grid.rows.is_empty() { @grid.rows.push([]) }
      @grid.rows[@grid.rows.size - 1].push(Slot {
        start: offset,
        columns: (number_in(tag, "colspan") else 1).clamp(1, widest_cell),
        rows: (number_in(tag, "rowspan") else 1).clamp(1, tallest_cell),
      })
    }
    else => {}
  }
}

const digits = ascii_set("0123456789")

// As a browser does, this reads "3." as 3, and ignores a number that doesn't fit in 32 bits.
fn number_in(tag: html.Tag, attribute: Str) -> Int? {
  value = (try tag.get(attribute)).trim()
  end = value.skip(if value.starts_with("-") or value.starts_with("+") { 1 } else { 0 }, digits)
  Int(try i32.of(try value[..end].to_int()))
}

// Closes the paragraph, heading or item that a new block element ends, with any inline elements
// that were left open in it.
fn Reader.close_unended(edit self, name: Str) {
  // In `<p><b><center>` or `<h2><p>`, the author meant the style for the text that follows.
  if name != "center" { @close_if_innermost("p") }
  if @unfinished is not none or name == "heading" { @close_if_innermost("heading") }
  if name is "td" | "th" | "tr" {
    for cell in ["td", "th"] { @close_if_innermost(cell) }
  }

  if name is "li" | "tr" | "option" { @close_if_innermost(name) }
}

// As in a browser, the next <a> ends one that's still open, and leaves open whatever is inside it.
fn Reader.close_link(edit self) {
  if (@open_counts.get("a") else 0) == 0 { return }
  at = @open.find_last_where(element => element.name == "a") else panic("it was counted")
  _ = @open.remove(at)
  @open_counts["a"] -= 1
  for edit element in @open[at..] { element.link = none }
}

fn Reader.close_if_innermost(edit self, name: Str) {
  if (@open_counts.get(name) else 0) == 0 { return }
  innermost = @open.last_where(element => is_block_element(element.name))
  if innermost?.name == name { @end(name) }
}

fn Reader.end(edit self, tag_name: Str) {
  name = family(tag_name)
  if name == "br" { @break_line() }
  if is_block_element(name) { @end_block(:paragraph) }
  if name is "ul" | "ol" { @lists.close(is_numbered: name == "ol") }
  if name == "tr" { @cell = @outer_cells.last() else Cell {} }
  if name == "table" {
    @cell = @outer_cells.pop() else Cell {}
    @closed_grids.push(replace(edit @grid, @outer_grids.pop() else Grid {}))
  }

  if (@open_counts.get(name) else 0) == 0 { return }
  while @open.pop() is some(element) {
    @open_counts[element.name] -= 1
    if element.name == name { break }
  }
}

fn styled(parent: Element, tag: html.Tag) -> Element {
  var element = Element { ..parent, name: family(tag.name) }
  match element.name {
    "b" | "strong" | "big" => element.is_bold = true
    "font" => if (tag.get("size") else "") is "4" | "5" | "6" | "7" | "+1" | "+2" | "+3" | "+4" {
      element.is_bold = true
    }
    "i" | "em" => element.is_italic = true
    "nav" | "footer" => element.is_in_landmark = true
    "pre" => element.keeps_line_breaks = true
    "li" => element.role = :list_item
    "s" | "strike" | "del" => element.omission = :struck_out
    "script" | "style" => element.omission = :code
    "template" | "iframe" | "noframes" | "noembed" | "svg" => element.omission = :hidden
    else => {}
  }

  if heading_level(tag.name) is some(level) { element.role = :heading(level) }
  style = appearance.read_style(tag.get("style") else "", tag.get("hidden"))
  element.is_bold = style.is_bold else element.is_bold
  element.is_italic = style.is_italic else element.is_italic
  if style.is_struck { element.omission = :struck_out }
  if style.is_displayed == false or style.is_invisible { element.omission = :hidden }
  element
}

// Returns an address that doesn't depend on the page's folder, or none if it's malformed or runs a
// script.
fn resolve_link(page: Str, href: Str) -> Link? {
  site = "https://old-site.invalid"
  base = page.split('/').map(name => name.percent_encode()).join("/")
  address = try url.resolve("{site}/{base}", href.trim().replace("\\", "/"))
  path = address.strip_prefix("{site}/") else return Link.of(address)
  Link.of("/{path[path.skip(0, "/")..]}")
}

fn Reader.describe(self, tag: html.Tag) -> Text {
  var text = "<{tag.name}>"
  for name in ["src", "data", "action", "href", "alt"] {
    if tag.get(name) is some(value) and not value.is_blank() { text.add(" {name}: {value}") }
  }

  if @current().link is some(link) { text.add(" link: {link}") }
  text
}

fn tidy(text: Str) -> Text { unicode.words(text).join(" ") }

fn Reader.omit(edit self, reason: Omission, text: Str) {
  spans: List<Span> = [Span { text: tidy(text) }]
  if spans[0].text.is_empty() { return }
  @page.omitted.push(Omitted { reason, block: Block { page: @page.path, line: @line, spans } })
}

fn Reader.add_text(edit self, text: Str) {
  element = @current()
  if element.omission is some(reason) { return @omit(reason, text) }
  if element.name == "title" {
    @page.title = tidy("{@page.title} {text}")
    return @omit(:window_title, text)
  }

  for c in text.chars {
    if c == '\n' {
      @line += 1
      if element.keeps_line_breaks { @break_line() }
    }

    if c.is_space() or c == '\u{a0}' {
      @has_space = true
    } else if c is not '\u{ad}' | '\u{200b}' | '\u{feff}' {
      @add_char(c, element)
    }
  }
}

fn Reader.add_char(edit self, c: Char, element: Element) {
  if @unfinished is none {
    @cells.push(@cell)
    @steps.push(element.step)
    @unfinished = Block {
      page: @page.path,
      line: @line,
      spans: [],
      gap: @gap,
      role: element.role,
      is_in_landmark: element.is_in_landmark,
    }
  }

  edit block = @unfinished else panic("a block was just begun")
  has_same_style = block.spans.last() is some(last)
    and last.link == element.link
    and last.is_bold == element.is_bold
    and last.is_italic == element.is_italic
  is_after_space = replace(edit @has_space, false) and not block.spans.is_empty()

  // A space between two styles goes outside the link or the emphasis, if it can.
  is_after_plain = block.spans.last() is some(last) and is_plain(last)
  if is_after_space and is_after_plain { block.spans[block.spans.size - 1].text.push(' ') }
  if not has_same_style {
    block.spans.push(Span {
      text: "",
      link: element.link,
      is_bold: element.is_bold,
      is_italic: element.is_italic,
    })
  }

  edit text = block.spans[block.spans.size - 1].text
  if is_after_space and not is_after_plain { text.push(' ') }
  text.push_char(c)
}

fn is_plain(span: Span) -> Bool {
  span.link is none and not span.is_bold and not span.is_italic
}

// Two line breaks in a row are how most hand-edited pages end a paragraph.
fn Reader.break_line(edit self) {
  @end_block(if @unfinished is none { :paragraph } else { :line_break })
}

fn Reader.end_block(edit self, gap: Gap) {
  if @unfinished.take() is some(block) {
    @page.blocks.push(block)
    @gap = gap
  } else if @gap is not :rule {
    @gap = gap
  }
}
