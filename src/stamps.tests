// Lines that say when a page was changed, and announcements that begin in the same way.
import ./results { results }

test "a change of date is imported, and doesn't date its page" {
  source = "<h1>Concert</h1><p>Saturday 5 October 2019 at 7pm<p>Update: now on 12 October 2019"
  [concert] = results([("concert.html", source)]).entries else panic("it's one entry")
  expect concert.html.contains("now on 12 October") and concert.published is none
}

test "the day that a footer says the page was changed is no event's" {
  source = "<h1>News</h1><h3>Quiz</h3>At 7pm<p>&copy; St Mary's. Last updated 3 May 2019"
  expect results([("news.html", source)]).of("") == ["notice"]
}
