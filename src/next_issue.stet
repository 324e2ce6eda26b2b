// Recognizes a line about an issue that's still to come, whose date isn't that of its page.
import ./lines { Line }
import ./wording { is_filler, is_news_word }

const longest_issue_name = 5  // In tokens, as in "month's parish magazine".

// Whether the word at `at` names an issue that's still to come, as in "next month's magazine".
fn is_next_issue_at(line: Line, at: Int) -> Bool {
  if not is_news_word(line.tokens[at].text) { return false }
  line.tokens[max(at - longest_issue_name, 0)..at].last_where(token => {
    token.text == "next"
      or not (is_filler(token.text) or token.text is "'" | "sunday" | "issue" | "edition")
  })?.text == "next"
}

pub fn names_next_issue(line: Line) -> Bool {
  for at in 0..line.tokens.size {
    if is_next_issue_at(line, at) { return true }
  }

  false
}

// As "Next newsletter: 6 October" does. That's an announcement, and its date isn't its page's.
pub fn dates_next_issue(line: Line) -> Bool { names_next_issue(line) and line.has_date() }

// Whether the line has such a word, apart from the name of a next issue that it dates.
pub fn is_called(line: Line, is_wanted: fn(Str) -> Bool) -> Bool {
  skips_next = dates_next_issue(line)
  for at, token in line.tokens {
    if is_wanted(token.text) and not (skips_next and is_next_issue_at(line, at)) { return true }
  }

  false
}
