// Links that are never closed.
import ./results { results }

test "an unclosed link in the menu doesn't take in the page" {
  menu = "<a href=index.html>Home | <a href=news.html>News</a> | <a href=hall.html>Hall hire</a>\n"
  news = "<h1>Parish news</h1><h2>The roof</h2><p>It is mended.<h2>The gate</h2><p>It needs paint."
  found = results([
    ("index.html", "{menu}<h1>Welcome</h1><p>We are a friendly church.</p>"),
    ("hall.html", "{menu}<h1>Our hall</h1><p>It seats 80.</p>"),
    ("news.html", "{menu}{news}"),
  ])
  expect found.of("href") == [] and found.totals() == (2, 0, 2, 2)
}
