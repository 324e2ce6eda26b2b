// Follows a page's lists, to find the number that a browser shows beside each item.
import ./blocks { Step }

data Numbered { start: Int?, is_reversed: Bool, size: Int = 0 }

// `list` is its position among the numbered lists, and `value` is a number that it gives itself.
data Item { list: Int, value: Int? }

pub type Lists {
  numbered: List<Numbered> = [],
  items: List<Item> = [],
  open: List<Int?> = [],  // A position in `numbered`, or none for a list of bullets.
}

pub fn Lists.new() -> Lists { Lists {} }

pub fn Lists.open_bullets(edit self) { @open.push(none) }

pub fn Lists.open_numbered(edit self, start: Int?, is_reversed: Bool) {
  @open.push(@numbered.size)
  @numbered.push(Numbered { start, is_reversed })
}

// An end tag of the other kind is a stray one.
pub fn Lists.close(edit self, is_numbered: Bool) {
  if @open.last() is some(list) and (list is not none) == is_numbered { _ = @open.pop() }
}

// Returns the new item's id, if it's in a numbered list.
pub fn Lists.add_item(edit self, value: Int?) -> Int? {
  list = try (try @open.last())
  @numbered[list].size += 1
  @items.push(Item { list, value })
  @items.size - 1
}

// The step that each item is, by its id. A list that counts down has to be read to its end first.
pub fn Lists.steps(self) -> List<Step> {
  var next = @numbered.map(list => list.start else if list.is_reversed { list.size } else { 1 })
  var all = List<Step>()
  for id, item in @items {
    number = item.value else next[item.list]
    next[item.list] = number + if @numbered[item.list].is_reversed { -1 } else { 1 }
    all.push(Step { list: item.list, id, number })
  }

  all
}
