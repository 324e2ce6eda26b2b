// Where on its page an entry stands. Cutting finds that, and the entry is then read by it.
import time
import ./page_facts { PageFacts }
import ./years { PageDate }

pub data Context {
  page: PageFacts,
  setting: Setting = Setting {},
  section: Text? = none,  // A heading over several entries.
  // The section is the page's heading over its stories, which isn't part of them.
  is_section_of_page: Bool = false,
  // Any higher headings that name a day or a year, or such a <title> of a page that isn't cut.
  dated_titles: List<Text> = [],
  is_list_item: Bool = false,  // It was cut out of a list, as a weekly notice may be.
}

// The part of the page that a block is in, and the dates that it stands under.
pub data Setting {
  is_news: Bool = false,
  is_diary: Bool = false,
  is_in_news_diary: Bool = false,
  anchor: PageDate? = none,  // The last dateline that stated its year, or else the page's date.
  issue: Issue? = none,      // Only in a diary, whose other dates are always its own.
  dateline: Dateline? = none,
  heading: Heading? = none,
  line: Text? = none,  // The date that begins a line or a row, nearer than the heading.
  day: Text? = none,   // The same for a day with no month, such as "Sat 12th".
  lone_word: LoneWord? = none,
  doubtful_sunday: Text? = none,  // The day of its diary, if that may be a week's date.
}

// The date of the sheet or the week that a diary is in, and what its year is read by.
pub data Issue { text: Text, anchor: PageDate? }

// A line that was left out because it only dates the entries after it. It says when they were
// published or, in a diary, when they happen.
pub data Dateline {
  text: Text,
  is_of_issue: Bool = false,  // It's a week's or an issue's, and not one day's.
  is_of_week: Bool = false,   // It's known to be the date of the sheet or the week itself.
  is_title: Bool = false,     // It's a sermon's heading too, as "Advent Sunday, 1 December" is.
}

// The last date heading above a block, which keeps it apart from those under another. Unlike a
// dateline, it may have been cut into an entry, and it still counts after a title.
pub type Heading =
  | issue  // It says when things were announced, and not when they happen.
  | over(Text)
  | passed(Text)  // A title that's as prominent has come since, so it may have ended.

// A weekday in news or a month in a diary, alone on a line or in a row's first cell.
pub type LoneWord = weekday | month(time.Month)

pub fn Setting.date(self) -> Text? {
  @line else if @heading is some(:over(text) | :passed(text)) { text } else { none }
}

// Whether its date may have ended, at a title or at a nearer month.
pub fn Setting.is_in_doubt(self) -> Bool {
  (@line is none and @heading is some(:passed(_))) or @lone_word is some(:month(_))
}
