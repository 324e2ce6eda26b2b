// The guesses and gaps that a person should look at.

// In the order of the review list, which puts first what most needs a person.
pub table Topic      | action: Str | advice: Str {
  no_such_day        | "check"     | "There is no such day."
  wrong_weekday      | "check"     | "The date doesn't fall on that weekday. The date was kept."
  year_missing       | "check"     | "The year was left empty."
  page_date_conflict | "check"     | "The page gives itself two dates."
  look_alike         | "check"     | "These look alike, but weren't merged, as their words or dates may differ."
  stale_date         | "check"     | "This standing page names a date, so it may be out of date."
  old_link           | "check"     | "This link leads into the old site."
  year_filled        | "guessed"   | "The year was filled in, as the weekday agrees with the page's date."
  date_order         | "guessed"   | "The day and the month may be the other way around."
  century            | "guessed"   | "The year has only two digits."
  number_as_day      | "guessed"   | "This number was read as a day, but may count something else."
  half_of_day        | "guessed"   | "The time doesn't say am or pm."
  event_day          | "guessed"   | "The event may be on another day."
  event_time         | "guessed"   | "The event may start at another time."
  kind               | "guessed"   | "This may be another kind of entry."
  encoding           | "guessed"   | "The page's character set is missing or wrong, so check its accents."
  page_date          | "guessed"   | "This was taken as the page's date."
  posting_date       | "guessed"   | "The opening date was taken as the day that this was posted."
  title              | "guessed"   | "The entry has no heading, so it was given a title."
  merged             | "merged"    | "These were the same announcement, and are now one entry."
  no_entries         | "omitted"   | "Nothing on this page became an entry."
  not_a_page         | "omitted"   | "This isn't an HTML page, so it wasn't imported."
}

// Every topic that needs a person comes before every topic that doesn't.
claim every urgent: Topic, other: Topic {
  if urgent.action == "check" and other.action != "check" { Int(urgent) < Int(other) }
}

// `text` is what the page says, and `outcome` is what was made of it.
pub data Doubt {
  topic: Topic,
  place: Text,
  text: Text,
  outcome: Text = "",
  is_minor: Bool = false,  // In its row, it comes after any other doubts of its entry's repeats.
}
