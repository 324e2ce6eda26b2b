// Reads the dates and times in the blocks of one entry, and notes each guess that takes.
import time { Date }
import ./blocks { Block }
import ./dates { DateMention, Order }
import ./doubts { Doubt, Topic }
import ./lines { Line }
import ./years { PageDate, Reading }

// A block, with a reading for each of its line's dates.
pub data Passage { block: Block, line: Line, readings: List<Reading> }

pub fn read(block: Block, anchor: PageDate?, order: Order?) -> Passage {
  line = lines.parse(block.text(), order)
  Passage { block, line, readings: line.dates.map(mention => years.read(mention.written, anchor)) }
}

pub fn Passage.date(self, index: Int) -> Date? { @readings[index].date() }

pub fn Passage.excerpt(self, index: Int) -> Text {
  @line.excerpt(@line.dates[index].first, @line.dates[index].after)
}

pub fn Passage.doubts(self, anchor: PageDate?) -> List<Doubt> {
  place = @block.place()
  var found = List<Doubt>()
  for index, mention in @line.dates {
    for (topic, outcome) in date_doubts(mention, @readings[index], anchor) {
      found.push(Doubt { topic, place, text: @excerpt(index), outcome })
    }
  }

  for mention in @line.times.filter(each => each.is_guessed) {
    text = @line.excerpt(mention.first, mention.after)
    found.push(Doubt { topic: :half_of_day, place, text, outcome: clock_text(mention.time) })
  }

  found
}

pub fn clock_text(time: time.TimeOfDay) -> Text {
  "{time.hour.zero_pad(2)}:{time.minute.zero_pad(2)}"
}

fn date_doubts(mention: DateMention, reading: Reading, anchor: PageDate?) -> List<(Topic, Text)> {
  date = reading.date().map(each => "{each}")
    else "day {mention.written.day} of month {mention.written.month}"
  page_date = anchor?.text() else ""
  var found: List<(Topic, Text)> = match reading {
    :stated(_) => []
    :stated_with_wrong_weekday(_) => [(:wrong_weekday, date)]
    :year_filled(_) => [(:year_filled, date)]
    :no_weekday => [(:year_missing, "no weekday is stated")]
    :no_page_date => [(:year_missing, "the page has no date")]
    :weekday_disagrees => [(:year_missing, "the weekday doesn't agree with {page_date}")]
    :no_such_day => [(:no_such_day, "")]
  }

  if mention.is_order_guessed { found.push((:date_order, date)) }
  if mention.is_century_guessed { found.push((:century, date)) }
  found
}
