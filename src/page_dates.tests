fn date_of(path: Str, source: Str = "", has_own_title: Bool = true) -> Text {
  found = find(reader.read(path, source), has_own_title, none) else return "none"
  ([found.chosen] + found.conflicts)
    .map(each => "{each.date.text()} {each.source.name}")
    .join(", not ")
}

test "a date in a file name" {
  path = each(
    "notices-2019-03-10.html",
    "2019/03/10.htm",
    "n20190310.htm",
    "news_10_march_2019.htm",
    "march-10-2019.htm",
    "10mar2019.htm",
  )
  expect date_of(path) == "2019-03-10 file_name"
  expect date_of(each("mag-2019-03.htm", "march2019.htm")) == "2019-03 file_name"
  expect date_of("2019/09-sept/15.htm") == "2019-09 file_name"
  expect date_of("2019/news.htm") == "2019 file_name"
  expect date_of(each("war-1914.htm", "page12.htm", "n87650310.htm")) == "none"
}

test "a heading or a title dates a page only if it names an issue" {
  expect date_of("2019/a.htm", "<h1>St Mary's</h1><b>Notices, 10 March 2019</b>")
    == "2019-03-10 heading"
  expect date_of("a.htm", "<title>Magazine March 2019</title>") == "2019-03 title"
  expect date_of("a.htm", "<title>Magazine March 2019</title>", has_own_title: false) == "none"
  expect date_of("a.htm", "<h1>Summer Fete, 15 June 2019</h1>") == "none"
}

test "a last-updated line is the last resort" {
  source = "<p>Hello<p>Last updated 3 May 2021"
  expect date_of("a.htm", source) == "2021-05-03 stamp"
  expect date_of("news2013.htm", source) == "2013 file_name"
}

test "a title that was left over from the copied page is a conflict" {
  expect date_of("2019-03-10.htm", "<title>Notices 3 March 2019</title>")
    == "2019-03-10 file_name, not 2019-03-03 title"
}
