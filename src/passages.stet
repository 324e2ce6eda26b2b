// Reads the dates and times in the blocks of one entry, and notes each guess that takes.
import time { Date }
import ./blocks { Block, Span }
import ./dates { DateMention, Order }
import ./doubts { Doubt, Topic }
import ./lines { Line }
import ./times { TimeMention }
import ./years { PageDate, Reading }

// A block, with a reading for each of its line's dates.
pub type Passage {
  pub readonly block: Block,
  pub readonly line: Line,
  pub readonly anchor: PageDate?,  // The date of its page, or of its part of the page.
  pub readonly readings: List<Reading>,
  pub readonly doubts: List<Doubt>,
}
  claim @readings.size == @line.dates.size

  // Every date is read by the one rule for missing years.
  claim every index, mention in @line.dates {
    @readings[index] == years.read(mention.written, @anchor)
  }

  // Whatever was guessed about a date or a time, or left empty, raises a doubt.
  claim are_doubted(@line, @readings, @doubts)

spec fn are_doubted(line: Line, readings: [Reading], doubts: [Doubt]) -> Bool {
  opaque
  readings.size == line.dates.size
    and every index, mention in line.dates { is_doubted(mention, readings[index], doubts) }
    and (line.times.all(mention => not mention.is_guessed) or has_topic(doubts, :half_of_day))
}

spec fn has_topic(doubts: [Doubt], topic: Topic) -> Bool {
  any doubt in doubts { doubt.topic == topic }
}

spec fn is_doubted(mention: DateMention, reading: Reading, doubts: [Doubt]) -> Bool {
  (not mention.is_order_guessed or has_topic(doubts, :date_order))
    and (not mention.is_century_guessed or has_topic(doubts, :century))
    and (not mention.is_day_guessed or has_topic(doubts, :number_as_day))
    and match reading {
      :stated(_) => true
      :stated_with_wrong_weekday(_) => has_topic(doubts, :wrong_weekday)
      :year_filled(_) => has_topic(doubts, :year_filled)
      :no_weekday | :no_page_date | :weekday_disagrees => has_topic(doubts, :year_missing)
      :no_such_day => has_topic(doubts, :no_such_day)
    }
}

// Whether the date was read in one of these passages, if there's a date at all.
pub spec fn is_read_in(passages: [Passage], date: Date?) -> Bool {
  date is none or any passage in passages { passage.has_read(date) }
}

pub spec fn Passage.has_read(self, date: Date?) -> Bool {
  date is none or any reading in @readings { reading.date() == date }
}

pub fn read(block: Block, anchor: PageDate?, order: Order?) -> Passage {
  claim result.block == block and result.anchor == anchor
  claim result.line == lines.parse(block.text(), order)

  line = lines.parse(block.text(), order)
  readings = line.dates.map(mention => years.read(mention.written, anchor))
  var doubts = List<Doubt>()
  for index, mention in line.dates {
    invariant every done in 0..index { is_doubted(line.dates[done], readings[done], doubts) }

    doubts.append(date_doubts(block, line, mention, readings[index], anchor))
  }

  guessed = line.times.filter(each => each.is_guessed)
  doubts.extend(guessed.map(mention => time_doubt(block, line, mention)))
  Passage { block, line, anchor, readings, doubts }
}

pub fn Passage.date(self, index: Int) -> Date? { @readings[index].date() }

pub fn Passage.excerpt(self, index: Int) -> Text {
  @line.excerpt(@line.dates[index].first, @line.dates[index].after)
}

fn time_doubt(block: Block, line: Line, mention: TimeMention) -> Doubt {
  text = line.excerpt(mention.first, mention.after)
  Doubt { topic: :half_of_day, place: block.place(), text, outcome: clock_text(mention.time) }
}

pub fn clock_text(time: time.TimeOfDay) -> Text {
  "{time.hour.zero_pad(2)}:{time.minute.zero_pad(2)}"
}

fn date_doubts(
  block: Block,
  line: Line,
  mention: DateMention,
  reading: Reading,
  anchor: PageDate?,
) -> List<Doubt> {
  claim is_doubted(mention, reading, result)

  date = reading.date().map(each => "{each}")
    else "day {mention.written.day} of month {mention.written.month}"
  page_date = anchor?.text() else ""
  var found: List<(Topic, Text)> = match reading {
    :stated(_) => []
    :stated_with_wrong_weekday(_) => [(:wrong_weekday, date)]
    :year_filled(_) => [(:year_filled, date)]
    :no_weekday => [(:year_missing, "no weekday is stated")]
    :no_page_date => [(:year_missing, "the page has no date")]
    :weekday_disagrees => [(:year_missing, "the weekday doesn't agree with {page_date}")]
    :no_such_day => [(:no_such_day, "")]
  }

  if mention.is_order_guessed { found.push((:date_order, date)) }
  if mention.is_century_guessed { found.push((:century, date)) }
  if mention.is_day_guessed { found.push((:number_as_day, date)) }
  found.map(((topic, outcome)) => Doubt {
    topic,
    place: block.place(),
    text: line.excerpt(mention.first, mention.after),
    outcome,
  })
}

// Reads a date from above an entry. It's given the place of the entry's first block, so that doubts
// about it are reported at the entry that it affects.
pub fn read_at(first: Block, text: Text, anchor: PageDate?, order: Order?) -> Passage {
  claim result.line.text == text and result.anchor == anchor

  read(Block { ..first, spans: [Span { text }] }, anchor, order)
}
