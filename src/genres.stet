// The rules by which a page of sermons is cut otherwise than any other page.
import ./labels
import ./layout { Item }
import ./lines { Line }
import ./outline { Outline }
import ./own_dates
import ./page_facts { PageFacts }
import ./sections { Part, parts }

pub trait Rules {
  // Returns a part for each item, which also says whether it's cut as a dateline.
  parts(self, edit items: [Item]) -> List<Part>

  // Whether a title heads several entries.
  is_label(self, items: [Item], at: Int) -> Bool

  // Whether the entry with this title has only its head so far, so that a rule doesn't end it.
  is_after_head(self, items: [Item], title: Int, at: Int) -> Bool

  // Whether a date straight under a title is that title's, even if the date is the more prominent.
  dates_title(self, items: [Item], at: Int, above: Outline) -> Bool

  // Whether text with no title runs on for several paragraphs, whatever dates it.
  opens_story(self, line: Line, part: Part) -> Bool

  // Whether bold words that open a paragraph are only emphasis, in the entry that `first` began.
  has_emphasis(self, first: Item, above: Outline) -> Bool
}

// `sheet_date` is the item that's known to date a sheet, whatever is beside it or under it.
pub data Ordinary { page: PageFacts, sheet_date: Int? }

pub Ordinary is Rules {
  fn parts(self, edit items: [Item]) -> List<Part> {
    if @sheet_date is some(at) { items[at].is_dateline = true }
    if @page.kind is :news {
      own_dates.mark_sunday_over_diary(edit items, @page.issue_date())
    }

    var found = sections.parts(items, @page)
    sections.mark_weeks(edit found, items, @sheet_date)
    found
  }

  fn is_label(self, items: [Item], at: Int) -> Bool { labels.is_label(items, at) }
  fn is_after_head(self, _items: [Item], title: Int, at: Int) -> Bool { at == title + 1 }
  fn dates_title(self, _items: [Item], _at: Int, _above: Outline) -> Bool { false }
  fn opens_story(self, _line: Line, _part: Part) -> Bool { false }
  fn has_emphasis(self, _first: Item, _above: Outline) -> Bool { false }
}

pub data Sermons { page: PageFacts }

pub Sermons is Rules {
  // None of its dates heads a sheet or a week.
  fn parts(self, edit items: [Item]) -> List<Part> { sections.parts(items, @page) }

  fn is_label(self, items: [Item], at: Int) -> Bool {
    if @page.genre is :one_sermon(_) {
      labels.is_label_over_sermon(items, at, is_uncut: @page.kind is :single)
    } else {
      labels.is_label_among_sermons(items, at)
    }
  }

  // A sermon's title and date aren't an entry by themselves, whatever parts them from its text.
  fn is_after_head(self, items: [Item], title: Int, at: Int) -> Bool {
    last = items[at - 1].line
    at == title + 1
      or (at == title + 2 and not last.dates.is_empty() and not last.text.ends_with("."))
  }

  // One in the style of the last dateline begins the next sermon.
  fn dates_title(self, items: [Item], at: Int, above: Outline) -> Bool {
    if items[at].is_dateline {
      not above.is_like_last_dateline(items, at)
    } else {
      items[at].line.restates(@page.issue_date())
    }
  }

  fn opens_story(self, line: Line, part: Part) -> Bool {
    not part.is_diary or line.times.is_empty()
  }

  // They are, unless such words are all that parts the sermons.
  fn has_emphasis(self, first: Item, above: Outline) -> Bool {
    is_dated = above.has_dateline() or @page.issue_date() is some(:day(_))
    not above.part.is_diary and (is_dated or first.block.lead_in() is none)
  }
}
