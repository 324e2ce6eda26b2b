// Finds where an announcement's sentences end, so that a shorter one can be seen to begin it.
import ./blocks { Block, Link }
import ./passages { Passage }
import ./tokens { Token }
import ./wording

// The end of a sentence or a paragraph that has more words after it. It says how many bytes of the
// announcement's words, and how many of its links, come before.
pub data Stop { words: Int, links: Int }

// An announcement's own words and links, as repeats are compared. Each word ends in a space.
pub data Phrasing { words: Text = "", links: List<Link> = [], stops: List<Stop> = [] }

pub fn phrasing_of(entry: [Passage]) -> Phrasing {
  var found = Phrasing {}, last_word = 0
  for passage in entry {
    if passage.block.gap is not :line_break { found.add_stop(found.links.size) }
    (starts, earlier) = (link_starts(passage.block), found.links.size)
    all = passage.line.tokens
    for at, counts in wording.counted(passage.line) {
      token = all[at]
      if ends_sentence(all, at) {
        found.add_stop(earlier + starts.partition_point(start => start < token.end))
      }

      if token.kind is not :mark { last_word = found.words.size }
      if counts { found.words.add("{token.text} ") }
    }

    found.links.extend(passage.block.spans.filter_map(span => span.link))
  }

  found.stops.retain(stop => 0 < stop.words <= last_word)
  found.stops.dedup()
  found
}

fn Phrasing.add_stop(edit self, links: Int) { @stops.push(Stop { words: @words.size, links }) }

// The end of a line counts as a space.
fn ends_sentence(all: [Token], at: Int) -> Bool {
  all[at].text is "." | "!" | "?" and not tokens.is_attached(all, at + 1)
}

// Where in the block's text each linked span begins.
fn link_starts(block: Block) -> List<Int> {
  var starts = List<Int>(), offset = 0
  for span in block.spans {
    if span.link is not none { starts.push(offset) }
    offset += span.text.size
  }

  starts
}

pub fn Phrasing.begins_with(self, other: Phrasing) -> Bool {
  claim if result {
    every at, byte in other.words.bytes { @words.bytes.get(at) == byte }
      and every at, link in other.links { @links.get(at) == link }
  }

  @words.starts_with(other.words) and @links.first_items(other.links.size) == other.links
}

// Whether this is all of `shorter`, and then another sentence or paragraph.
pub fn Phrasing.continues(self, shorter: Phrasing) -> Bool {
  @stops.has(shorter.end()) and @begins_with(shorter)
}

pub fn Phrasing.end(self) -> Stop { Stop { words: @words.size, links: @links.size } }

// The text of `longer` after the words of `shorter`, and after the marks that close those.
pub fn added_words(shorter: [Block], longer: [Block]) -> Text {
  text = text_of(longer)
  (all, count) = (words_in(text), words_in(text_of(shorter)).size)
  (end, next) = (all.get(count - 1)?.end else 0, all[count].start)
  start = text[end..next].find(' ').map(space => end + space + 1) else next
  text[start..]
}

fn text_of(blocks: [Block]) -> Text { blocks.map(block => block.text()).join(" ") }

fn words_in(text: Str) -> List<Token> {
  tokens.split(text).filter(token => token.kind is not :mark)
}
