// Recognizes menus, banners and footers by their repetition.
//
// Weekly announcements repeat too, so repetition isn't enough. Furniture is either a run of links,
// or at the top or the bottom of its page. In doubt, a block is left as content.
import ./blocks { Block, letter_count }
import ./dates { Order }
import ./headings
import ./lines { Line }
import ./reader { Page }
import ./stamps { stamp_of }
import ./tokens

// What's known of a block from its own page.
data Clues {
  key: Text,              // Two blocks with the same key count as a repetition.
  link_keys: List<Text>,  // Empty unless the block is mostly links.
  is_stamp: Bool,
  has_date: Bool,
  has_day_or_time: Bool,
  is_marked: Bool,  // Its words or its tags are those of furniture.
  is_heading: Bool,
  is_banner: Bool,      // It's a top-level heading that opens the page.
  is_under_rule: Bool,  // It's in the short stretch after the page's last rule.
}

// The number of pages that have each key.
type Census {
  page_count: Int = 0,
  texts: Map<Text, Int> = Map(),
  links: Map<Text, Int> = Map(),
  on_undated_page: Set<Text> = Set(),
}

const min_pages = 3  // On fewer pages than this, a text isn't repeated, unless that's all of them.
const min_menu_links = 3
const longest_frame = 5  // How many blocks of a banner or a footer may be taken on weaker evidence.

// Says, for each block of each page, whether it's furniture. `is_dated` says which pages are dated
// issues, such as weekly sheets.
pub fn find(pages: [Page], is_dated: [Bool], order: Order?) -> List<List<Bool>> {
  require is_dated.size == pages.size

  all_clues = pages.map(page => clues_of(page.blocks, order))
  var census = Census {}, counted = Set<List<Text>>()
  for at, clues in all_clues {
    // A spare copy of a page doesn't make its text furniture.
    keys = clues.map(each => each.key)
    if counted.has(keys) { continue }
    counted.add(keys)
    census.page_count += 1
    for key in Set.of(keys) { census.texts.increment(key) }
    for key in Set.of(clues.flat_map(each => each.link_keys)) { census.links.increment(key) }
    if not is_dated[at] {
      census.on_undated_page.extend(clues.flat_map(each => each.link_keys + [each.key]))
    }
  }

  all_clues.map(clues => census.judge(clues))
}

fn clues_of(blocks: [Block], order: Order?) -> List<Clues> {
  last_rule = blocks.find_last_where(block => block.gap is :rule)
  var all = List<Clues>()
  for at, block in blocks {
    line = lines.parse(block.text(), order)
    labels = block.link_labels()
    is_mostly_links = 5 * labels.sum(label => letter_count(label)) >= 3 * letter_count(line.text)
    has_footer_words = is_footer_wording(line)
    all.push(Clues {
      // The year of a copyright and the number on a counter change from page to page.
      key: key_of(line.text, keeps_numbers: not has_footer_words),
      link_keys: if is_mostly_links { labels.map(label => key_of(label)) } else { [] },
      is_stamp: stamp_of(line) == :updated,
      has_date: not line.dates.is_empty() or headings.is_dateline(line),
      has_day_or_time: not line.times.is_empty()
        or line.has_word(word => tokens.weekday_named(word.trim_suffix("s")) is not none),
      is_marked: has_footer_words or block.is_in_landmark,
      is_heading: block.looks_like_heading(),
      is_banner: at == 0 and block.role == :heading(1),
      is_under_rule: last_rule is some(rule) and rule <= at and blocks.size - rule <= longest_frame,
    })
  }

  all
}

fn key_of(text: Str, keeps_numbers: Bool = true) -> Text {
  tokens.split(text)
    .filter(token => token.kind is :word or (keeps_numbers and token.kind is :number))
    .map(token => token.text)
    .join(" ")
}

fn is_footer_wording(line: Line) -> Bool {
  text = line.text.lower_ascii()
  [
    "©", "copyright", "rights reserved", "registered charity", "charity n", "webmaster",
    "visitor n", "best viewed", "back to top",
  ].any(phrase => text.contains(phrase))
}

fn Census.is_repeated(self, count: Int?) -> Bool {
  (count else 0) >= max(2, min(min_pages, @page_count))
}

fn Census.repeats(self, block: Clues) -> Bool {
  @is_repeated(@texts.get(block.key)) and not block.has_date
}

// A menu's line may have gained a link, or lost the link to the page that it's on.
fn Census.is_menu_line(self, block: Clues) -> Bool {
  known = block.link_keys.count(key => @is_repeated(@links.get(key)))
  not block.has_date and 2 * known > block.link_keys.size
}

fn Census.judge(self, page: [Clues]) -> List<Bool> {
  var is_furniture = @in_menus(page)
  is_sure = List.filled_by(page.size, at => is_furniture[at] or @is_sure_at_edge(page, at))
  downward = List.filled_by(page.size, at => at).filter(at => not page[at].is_stamp)
  for from_edge in [downward, downward.reversed()] {
    for at in from_edge[..@frame_size(page, is_sure, from_edge)] { is_furniture[at] = true }
  }

  is_furniture
}

// Finds the runs of repeated links, wherever they are on the page.
fn Census.in_menus(self, page: [Clues]) -> List<Bool> {
  is_line = page.map(block => @is_menu_line(block))
  is_member = List.filled_by(page.size, at => {
    block = page[at]
    is_beside = [is_line.get(at - 1) == true, is_line.get(at + 1) == true]
    is_current_page =
      block.link_keys.is_empty() and not block.is_heading and @is_repeated(@links.get(block.key))
    is_new_item = not block.link_keys.is_empty() and not block.has_date
    is_line[at]
      or (is_current_page and is_beside.has(true))
      or (is_new_item and not is_beside.has(false))
  })

  var in_menu = List<Bool>()
  for run in is_member.chunks_by(member => member) {
    members = page[in_menu.size..in_menu.size + run.size]
    link_count = members.sum(block => max(block.link_keys.size, 1))
    in_menu.grow_by(run.size, run[0] and link_count >= min_menu_links)
  }

  in_menu
}

// Whether the block is furniture, if only furniture lies between it and the top or the bottom.
fn Census.is_sure_at_edge(self, page: [Clues], at: Int) -> Bool {
  block = page[at]
  has_only_issues = @on_undated_page.is_empty()
  if @is_menu_line(block)
      and (block.link_keys.size > 1
        or has_only_issues
        or @on_undated_page.has(block.link_keys[0])) {
    return true
  }

  if not @repeats(block) { return false }
  if block.is_marked { return true }

  // Announcements go from one issue to the next, but furniture is on the other pages too.
  is_on_most_pages = 2 * @texts[block.key] > @page_count
  if @on_undated_page.has(block.key) { return is_on_most_pages or block.is_under_rule }

  is_titled = (block.is_heading and not block.is_banner) or (at > 0 and page[at - 1].is_heading)
  is_on_most_pages
    and (has_only_issues or block.is_under_rule)
    and not is_titled
    and not block.has_day_or_time
}

// How many blocks from an edge are furniture. A few that are only repeated count too, if they lie
// outside one that's sure, as an old banner does above its menu.
fn Census.frame_size(self, page: [Clues], is_sure: [Bool], from_edge: [Int]) -> Int {
  outer = from_edge.find_where(at => is_sure[at] or not @repeats(page[at])) else return 0
  end = outer + (from_edge[outer..].find_where(at => not is_sure[at]) else from_edge.size - outer)
  is_frame = outer == 0 or (end > outer and outer <= longest_frame and end + outer < from_edge.size)
  if is_frame { end } else { 0 }
}
