// Draws weekly sheets whose notices grow and shrink, and compares the import with a plain model.
import ./results { among_fillers, day_in, pages_of }

table Subject | text: Str {
  tins        | "Wanted"
  supper      | "On 5 May 2021 at 7pm"
  choir       | "Every Thursday at 7pm"
}

table Phrase | text: Str                           | hour: Int? {
  jars       | "Bring jars"                        | none
  ask        | "Ask Joan"                          | none
  ask_link   | "Ask <a href='/joan.html'>Joan</a>" | none
  seven      | "Come at 7pm"                       | 7
  eight      | "Tea at 8pm"                        | 8
}

table Joint | text: Str {
  stop      | ". "
  paragraph | "</p><p>"
  comma     | ", "
}

// A notice is on the sheet of its week, and has that many of one version's additions.
type Week = Int where 0 <= it < 12
type Length = Int where 0 <= it <= 3
data Drawn { week: Week, is_second_version: Bool, length: Length }

data Notice { week: Int, line: Int, subject: Subject, added: List<(Joint, Phrase)> }

fn Notice.day(self) -> Text { "{day_in(@week)}" }

fn Notice.place(self) -> Text { "{@day()}.html:{@line}" }

fn Notice.html(self) -> Text {
  "<p>{@subject.text}{@added.map(((joint, phrase)) => "{joint.text}{phrase.text}").join("")}</p>"
}

fn Notice.phrases(self) -> List<Phrase> { @added.map(pair => pair.1) }

// Repeats have the same words and the same links, whichever words those are on.
fn compared(phrases: [Phrase]) -> (List<Phrase>, Int) {
  words = phrases.map(phrase => if phrase == :ask_link { Phrase.ask } else { phrase })
  (words, phrases.count(phrase => phrase == :ask_link))
}

fn Notice.hours(self) -> Set<Int> {
  var hours = Set.of(@phrases().filter_map(phrase => phrase.hour))
  if @subject != :tins { hours.add(7) }
  hours
}

fn is_paused(earlier: [Notice], later: Notice) -> Bool {
  later.subject == :tins and not earlier.any(one => 0 <= 7 * (later.week - one.week) <= 45)
}

// `wording` is the first copy of its longest wording.
data Merged { wording: Notice, copies: List<Notice> }

fn Merged.grows_into(self, longer: Notice) -> Bool {
  size = @wording.added.size
  longer.added.size > size
    and compared(longer.phrases()[..size]) == compared(@wording.phrases())
    and longer.added[size].0 != :comma
    and longer.week > @wording.week
    and longer.hours() == @wording.hours()
    and not is_paused(@copies, longer)
}

// The notices are earliest first.
fn model(notices: [Notice]) -> List<Merged> {
  var waiting = List<Merged>(), done = List<Merged>()
  for one in notices {
    same = waiting.find_where(
      each => compared(each.wording.phrases()) == compared(one.phrases())
        and not is_paused(each.copies, one)
    )
    if same is some(at) {
      waiting[at].copies.push(one)
    } else {
      waiting.push(Merged { wording: one, copies: [one] })
    }
  }

  while not waiting.is_empty() {
    shorter = waiting.remove(0)
    if waiting.find_where(each => shorter.grows_into(each.wording)) is some(at) {
      waiting[at].copies.extend(shorter.copies)
      waiting[at].copies.sort_by(one => (one.week, one.line))
    } else {
      done.push(shorter)
    }
  }

  done.sorted_by(each => (each.copies[0].week, each.copies[0].line))
}

type Version = [(Joint, Phrase); 3]
type Some = List<Drawn> where it.size <= 12

// The second version shares the first's opening phrases, though not its punctuation.
fn notices_of(subject: Subject, versions: [Version; 2], shared: Int, all: [Drawn]) -> List<Notice> {
  var second = versions[1], notices = List<Notice>()
  for at in 0..shared { second[at].1 = versions[0][at].1 }
  for drawn in all.sorted_by(each => each.week) {
    version = if drawn.is_second_version { second } else { versions[0] }
    line = 2 + notices.count(one => one.week == drawn.week)
    notices.push(Notice { week: drawn.week, line, subject, added: copy version[..drawn.length] })
  }

  notices
}

test "growing matches a plain model" (versions: [Version; 2], shared: Length, drawn: Some) {
  for subject in Subject.all {
    notices = notices_of(subject, versions, shared, drawn)

    var pages = Map<Text, Text>()
    for one in notices {
      pages.get_or_insert("{one.day()}.html", "<h1>Notices</h1>").add("\n<h3>Hall</h3>{one.html()}")
    }

    found = among_fillers(pages_of(pages), pages.size)
    imported = found.entries.filter(entry => entry.title == "Hall")
    expected = model(notices)
    expect imported.map(entry => entry.html) == expected.map(each => each.wording.html())
    for at, each in expected {
      entry = imported[at]
      expect entry.published == each.copies[0].day()
      expect entry.sources.map(source => "{source.page}:{source.first_line}")
        == each.copies.map(one => one.place())

      rows = found.rows.filter(row => row.finding.entry == entry.id)
      shortest = each.copies.map(one => one.added.size).min() else panic("it has copies")
      added = each.wording.phrases()[shortest..].map(phrase => phrase.text.first_bytes(3))
      merged = rows.filter(row => row.finding.topic == "merged")
      expect merged.size == min(each.copies.size - 1, 1)
      if merged.first() is some(row) {
        expect row.finding.outcome.words()
            .filter(word => word is "Bring" | "Ask" | "Come" | "Tea")
            .map(word => word.first_bytes(3))
          == added
      }

      expect added.is_empty() or rows.count(row => row.finding.topic == "kind") <= 1
    }
  }
}
