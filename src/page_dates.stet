// Finds the date that a page gives itself. A file's own time isn't used, since copying a site
// changes it.
import time
import ./blocks { Block }
import ./dates { Order }
import ./headings { names_news_or_diary }
import ./lines { Line }
import ./reader { Page }
import ./stamps { stamp_of }
import ./tokens
import ./years { PageDate }

// In order of trust. A copied page has to get a new name, but often keeps its old title.
pub table Source | description: Str {
  file_name      | "file name"
  heading        | "heading"
  title          | "title"
  stamp          | "last-updated line"
}

pub data Dated { date: PageDate, source: Source, is_guessed: Bool }

pub data Finding { chosen: Dated, conflicts: List<Dated> }

// A page's last change is no issue's date.
pub fn Finding.issue_date(self) -> PageDate? {
  if @chosen.source is :stamp { none } else { @chosen.date }
}

const headings_at_top = 3  // The site's name and a motto may come before the page's own heading.

// `has_own_title` is false if another page has the same title.
pub fn find(page: Page, has_own_title: Bool, order: Order?) -> Finding? {
  headings = page.blocks
    .filter(block => block.looks_like_heading())
    .first_items(headings_at_top)
    .map(block => block.text())
  var found = List<Dated>()
  if in_file_name(page.path, order) is some(dated) { found.push(dated) }
  found.extend(headings.filter_map(text => of_issue(text, :heading, order)).first_items(1))
  if has_own_title and of_issue(page.title, :title, order) is some(dated) { found.push(dated) }
  if found.is_empty() {
    found.extend(page.blocks.filter_map(block => in_stamp(block, order)).first_items(1))
  }

  chosen = try found.min_by(dated => vagueness(dated.date))
  Finding { chosen, conflicts: found.filter(other => not contains(other.date, chosen.date)) }
}

table vagueness(date: PageDate) -> Int {
  :day(_)   => 0
  :month(_) => 1
  :year(_)  => 2
}

// Both print as in ISO 8601, so a month or a year is the start of each date in it.
pub fn contains(period: PageDate, date: PageDate) -> Bool { date.text().starts_with(period.text()) }

fn dated(line: Line, source: Source) -> Dated? {
  is_guessed = line.dates.any(date => date.is_order_guessed or date.is_century_guessed)
  Dated { date: try line.page_date(), source, is_guessed }
}

// "Notices, 10 March 2019" dates a page, but "Summer Fete, 15 June 2019" only dates the fete.
fn of_issue(text: Str, source: Source, order: Order?) -> Dated? {
  line = lines.parse(text, order)
  if names_news_or_diary(line) or (source is :title and headings.is_dateline(line)) {
    dated(line, source)
  } else {
    none
  }
}

fn in_stamp(block: Block, order: Order?) -> Dated? {
  line = lines.parse(block.text(), order)
  if stamp_of(line) == :updated { dated(line, :stamp) } else { none }
}

fn in_file_name(path: Str, order: Order?) -> Dated? {
  dashed = path.upper_ascii().replace("_", "-").replace("/", "-")
  forms = [dashed, dashed.replace("-", " ")].map(form => lines.parse(form, order))
  found = forms.filter_map(line => dated(line, :file_name))
    + in_figures(forms[1]).map(date => Dated { date, source: :file_name, is_guessed: false })
  found.min_by(each => vagueness(each.date))
}

// Finds 20190310, and a month as in 2019 03.
fn in_figures(name: Line) -> List<PageDate> {
  var found = List<PageDate>()
  for at, token in name.tokens {
    if tokens.number_at(name.tokens, at, 8, 8) is some(digits)
        and time.Date.of(digits / 10_000, digits / 100 % 100, digits % 100) is some(date)
        and lines.is_web_age(date.year) {
      found.push(:day(date))
    }

    if time.YearMonth.parse("{token.text}-{tokens.text_at(name.tokens, at + 1)}") is some(month)
        and lines.is_year(token) {
      found.push(:month(month))
    }
  }

  found
}
