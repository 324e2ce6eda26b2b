// What's known of a whole page, before it's cut.
import time { Date }
import ./years { PageDate }

pub type PageKind =
  | single  // It's about one thing, and isn't cut.
  | mixed   // It isn't called news, but has several dated parts.
  | days    // It isn't called news, and opens with the first of several dates.
  | news
  | diary  // Its datelines are the days of events, and not the days that they were announced.

// The only sermon on its page, which is one entry.
pub data Sermon {
  day: Date?,          // None if its year isn't known.
  line: Text? = none,  // The line at its top, if only that gives its day.
}

// Whatever its kind, a page that holds sermons has no weekly notices and no sheet's name.
pub type Genre = ordinary | sermons | one_sermon(Sermon)

pub data PageFacts {
  kind: PageKind,
  genre: Genre = :ordinary,
  title: Text? = none,  // None if other pages have the same one.
  date: PageDate? = none,
  is_dated_by_stamp: Bool = false,  // The page only says when it was last changed.
}

// A page's last change isn't an issue, since what's on the page may be much older.
pub fn PageFacts.issue_date(self) -> PageDate? {
  if @is_dated_by_stamp { none } else { @date }
}

pub fn PageFacts.is_one_entry(self) -> Bool { @kind is :single or @genre is :one_sermon(_) }

pub fn PageFacts.only_sermon(self) -> Sermon? {
  if @genre is :one_sermon(sermon) { sermon } else { none }
}

// The date that fills in missing years, until a dateline states its own.
pub fn PageFacts.anchor(self) -> PageDate? {
  if @only_sermon()?.day is some(day) { :day(day) } else { @date }
}
