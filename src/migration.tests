test "weekly sheets become entries, with their menus set aside" {
  menu = "<a href=/>Home</a> <a href=n>News</a> <a href=c>Contact</a>"
  pages = ["15", "22", "29"].map(day => {
    source = "{menu}<h1>Notices</h1><p>Supper on Saturday 5 October at 7pm<p>Flowers by no. {day}<img src=a>"
    reader.read("2019-09-{day}.html", source)
  })

  found = migrate(pages + [reader.read("about.html", "{menu}<h1>About</h1>Hello")], none)
  expect found.entries.map(entry => (entry.first().kind, entry.copies.size))
    == [(:event, 3), (:notice, 1), (:notice, 1), (:notice, 1), (:standing, 1)]
  expect found.furniture.size == 4
  expect found.omitted.map(each => each.reason)
    == [:picture, :label, :picture, :label, :picture, :label]
}
