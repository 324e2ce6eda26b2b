fn plan_of(path: Str, source: Str) -> Plan { plan([reader.read(path, source)], none)[0] }

fn kind_of_page(path: Str, source: Str) -> PageKind? {
  plan_of(path, source).uses
    .filter_map(use => if use is :starts_entry(context) { some(context.page.kind) } else { none })
    .first()
}

test "a page's name, heading or dates say whether it's cut" {
  expect kind_of_page("about.htm", "<h1>About us</h1>We like news") == :single
  expect kind_of_page(each("news.htm", "2019-03-10.htm"), "a") == :news
  expect kind_of_page("a.htm", each("<h1>Parish Notices</h1>a", "<p>10 March 2019<p>a")) == :news
  expect kind_of_page("a.htm", "<p>10 March 2019<p>a<p>17 March 2019<p>b") == :days
  expect kind_of_page("news/a.htm", "<h1>What's on</h1>a") == :diary
  expect kind_of_page("index.htm", "<p>Welcome<p>5 May: walk<p>12 May: talk") == :mixed
  expect kind_of_page("index.htm", "<p>Welcome<h2>Latest news</h2>Walk on 5 May") == :mixed
}

test "a page's date is reported, and so is a page with nothing to import" {
  expect plan_of("5-3-2019.htm", "").doubts.map(each => each.topic)
    == [:page_date, :date_order, :no_entries]
}
