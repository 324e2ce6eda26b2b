// Draws answers to a small site, and compares the results with a plain model.
import time
import ./answering { Outcome }
import ./kinds { Kind }
import ./records { Record }
import ./results { Results, results }
import ./review
import ./spreadsheet { Spreadsheet }

// Each is on the sheet of that week. Only those with the same occasion may be merged.
table Item | week: Int | occasion: Int | text: Str {
  supper   | 0         | 0             | "Saturday 5 October at 7pm"
  harvest  | 1         | 0             | "Come on 5th October 2019, 19:00"
  late     | 1         | 1             | "Saturday 5 October at 7-9pm"
  tins     | 1         | 2             | "=Wanted"
  jars     | 0         | 2             | "Wanted too"
  lids     | 1         | 2             | "Also wanted"
  coffee   | 0         | 3             | "This Tuesday at 10am"
  tea      | 1         | 4             | "This Tuesday at 10am"
}

// These names have to be quoted or escaped in a spreadsheet.
const paths: [Str] = ["=a, 2019-09-15.htm", "b, -2019-09-22.htm"]

fn plain_run() -> Results {
  results(List.filled_by(2, week => {
    items = Item.all.filter(item => item.week == week)
    (Text(paths[week]), items.map(item => "<h3>{item.name}</h3>{item.text}").join("\n"))
  }))
}

type Ask =
  | ok
  | notice
  | standing
  | drop
  | date(Bool)
  | time(Bool)
  | published
  | title(Bool)
  | merge(Item)

type Spot = listed | added | stale
data Mine { item: Item, spot: Spot, ask: Ask }

fn Ask.text(self) -> Text {
  match self {
    :ok => "ok"
    :notice => "notice"
    :standing => "Standing"
    :drop => "drop"
    :date(has_end) => "date 2020-01-01{if has_end { " to 2020-01-02" } else { "" }}"
    :time(has_end) => "time 10:00{if has_end { " to 11:00" } else { "" }}"
    :published => "published 2010-05-01"
    :title(is_odd) => if is_odd { "title =A; drop, -\"B\"" } else { "title New" }
    :merge(item) => "merge {item.name}"
  }
}

fn Results.file_of(self, mine: [Mine]) -> Text {
  var sheet = Spreadsheet(["topic", "entry", "where", "answer"])
  for one in mine {
    (topic, place): (Text, Text) = if one.spot is :listed
        and @rows.first_where(row => row.finding.entry == one.item.name) is some(row) {
      (row.finding.topic, row.places.join(", "))
    } else {
      ("", paths[if one.spot is :stale { 1 - one.item.week } else { one.item.week }])
    }

    sheet.add([topic, one.item.name, place, one.ask.text()])
  }

  sheet.into_text()
}

fn Results.run(self, file: Str) -> Outcome? {
  @answered(file) catch _ { return none }
}

fn asks_of(mine: [Mine], item: Item) -> List<Ask> {
  mine.filter(one => one.item == item and one.spot != :stale and one.ask != :ok).map(one => one.ask)
}

fn keepers_of(mine: [Mine], item: Item) -> List<Item> {
  Item.all.filter(keeper => asks_of(mine, keeper).has(:merge(item)))
}

// The record that the answers ask for, or none if it's gone. Fails if the answers are to be
// refused.
type Refused {}

fn Results.model(self, mine: [Mine], item: Item) -> Record? {
  (asks, keepers) = (asks_of(mine, item), keepers_of(mine, item))
  if keepers.size > 1 or (keepers.size == 1 and not asks.is_empty()) { fail Refused {} }
  if asks.has(:drop) and asks.any(ask => ask != :drop) { fail Refused {} }
  if keepers.any(keeper => keeper.occasion != item.occasion) { fail Refused {} }
  if not keepers.is_empty() or asks.has(:drop) { return none }

  (dates, times) =
    (Set.of(asks.filter(ask => ask is :date(_))), Set.of(asks.filter(ask => ask is :time(_))))
  kinds = [asks.has(:notice), asks.has(:standing), dates.size > 0].count(is_asked => is_asked)
  if kinds > 1
      or dates.size > 1
      or times.size > 1
      or (asks.has(:title(true)) and asks.has(:title(false))) {
    fail Refused {}
  }

  var record = copy (@entries.first_where(each => each.id == item.name) else panic("it's imported"))
  for other in @entries {
    if asks.any(ask => ask is :merge(repeat) and repeat.name == other.id) {
      record.sources.extend(other.sources)
      if other.published == "2019-09-15" { record.published = other.published }
    }
  }

  if asks.has(:notice) or asks.has(:standing) {
    kind: Kind = if asks.has(:notice) { :notice } else { :standing }
    record = Record { ..record, kind, date: none, end_date: none, time: none, end_time: none }
  }

  if dates.size > 0 {
    end_date = if asks.has(:date(true)) { time.Date.of(2020, 1, 2) } else { none }
    record = Record { ..record, kind: :event, date: time.Date.of(2020, 1, 1), end_date }
  }

  if times.size > 0 {
    if record.kind != :event { fail Refused {} }
    record.time = "10:00"
    record.end_time = if asks.has(:time(true)) { "11:00" } else { none }
  }

  if asks.has(:published) { record.published = "2010-05-01" }
  if asks.has(:title(false)) { record.title = "New" }
  if asks.has(:title(true)) { record.title = "=A; drop, -\"B\"" }
  record
}

fn Results.model_of_all(self, mine: [Mine]) -> List<Record>? {
  items = @entries.map(record => Item.from_name(record.id) else panic("it's named for its item"))
  items.filter_map(item => @model(mine, item)) catch _ { return none }
}

// Most long lists would be refused, so each row is tried, and kept if it's accepted.
fn Results.accepted(self, drawn: [Mine]) -> List<Mine> {
  var mine = List<Mine>()
  for one in drawn {
    found = @run(@file_of(mine + [one]))
    expect found?.imported == @model_of_all(mine + [one])
    expect @run(@file_of([one] + mine)) == found
    if found is not none { mine.push(one) }
  }

  mine
}

type Drawn = List<Mine> where it.size <= 16

test "answers match a plain model, in any order, and again from the new list" (drawn: Drawn) {
  plain = plain_run()
  mine = plain.accepted(drawn)
  found = plain.run(plain.file_of(mine)) else panic("they were accepted")
  expect plain.run(plain.file_of(mine.reversed())) == found
  again = plain.run(review.to_csv(found.rows)) else panic("the new list is accepted")
  expect again.imported == found.imported and again.stale == 0

  stale = mine.count(one => one.spot is :stale and one.ask != :ok)
  expect found.stale == stale and found.used == mine.count(one => one.spot != :stale)
  checks = found.rows.count(row => row.finding.action == "check")
  expect found.rows[..checks].all(row => row.finding.action == "check")
  answered = found.rows.count(row => row.finding.action == "answered")
  expect found.rows.last_items(answered).all(row => row.finding.action == "answered")

  // No text is lost, and no other row comes or goes.
  var losses = 0
  for item in Item.all {
    record = found.imported.first_where(each => each.id == item.name)
    own = found.rows.filter(
      row => row.finding.entry == item.name and row.finding.topic != "stale_answer"
    )
    lost = own.filter(row => row.finding.action == "omitted").map(row => row.finding.text)
    losses += lost.size
    if record is some(kept) {
      expect lost.size == (if kept.title == item.name { 0 } else { 1 })
        and lost.all(text => text == item.name)
    } else {
      expect lost == ["{item.name} {item.text}"]
      expect own.all(row => row.finding.action is "omitted" | "answered")
    }
  }

  added = found.rows.count(row => row.finding.topic.is_empty())
  expect found.rows.size == plain.rows.size + stale + added + losses
}

test "any two entries are merged just if they're the same occasion" {
  (plain, one, other) = (plain_run(), each(Item.all), each(Item.all))
  found = plain.run(plain.file_of([Mine { item: one, spot: :added, ask: :merge(other) }]))
  expect (found is not none) == (one != other and one.occasion == other.occasion)
}
