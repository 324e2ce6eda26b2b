// Sums of money that look like a year, a day or a time, from the markup to the results.
import ./results { notices_for, parish }

test "a sum on its own line is imported, and is no year" {
  sheet = """
    {notices_for(15)}<p>Flowers by Ann.</p><p>The fete raised:</p><p>£2013</p>
    <p>Supper on Saturday 5 October at 7pm.</p>
    """
  fees = "<h1>Fees</h1><p>Wedding</p><p>£2000</p><p>Funeral</p><p>£2100</p><p>Ask Ann.</p>"
  found = parish([("notices/2019-09-15.html", sheet), ("fees.html", fees)])
  expect found.of("Supper") == ["event 2019-10-05 19:00"] and found.of("£2013") == ["notice"]
  expect found.of("<p>£2000</p><p>Funeral</p><p>£2100</p>") == ["standing"]
  expect found.totals() == (2, 1, 2, 6)
}

// The # is the figure.
const signs: [Str] = ["£#", "$#", "€#", "¥#", "£ #", "US$#", "#€", "# €"]

// The # is the sum.
const places: [Str] = [
  "<p>#",
  "<h2>#</h2>",
  "<p><b>#</b>",
  "<h1>Roof news: #</h1>",
  "<title>Appeal for #</title>",
  "<h2>Appeal for #</h2><h3>Roof</h3><h4>Slates</h4>",
  "<p>Updated #",
  "<p>October #",
  "<p>Raffle: # October",
  "<p>Concert, # October 12",
  "<p>Concert on 12 October # at the door",
  "<table><tr><td>#<td>Roof</table>",
]

type Year = Int where 1990 <= it < 2200
type Small = Int where 1 <= it <= 23
type Amount = like_year(Year) | like_day(Small) | like_time(Small, Small) | range(Year, Year)
type Place = Int where 0 <= it < places.size
type Sign = Int where 0 <= it < signs.size

fn Amount.text(self) -> Text {
  match self {
    :like_year(number) => "{number}"
    :like_day(number) => "{number}"
    :like_time(pounds, pence) => "{pounds}.{pence.zero_pad(2)}"
    :range(low, high) => "{low}-{high}"
  }
}

// How a page with this markup is cut and dated, and what's guessed about it.
fn around_sum(path: Str, markup: Str) -> List<Text> {
  parish([(path, "{markup}<p>Ask Ann.<p>Supper on Saturday 5 October at 7pm.{markup}")])
    .without_words()
}

test "a sum dates nothing, whatever its figure looks like" (
  amount: Amount,
  sign: Sign,
  place: Place,
) {
  markup = places[place].replace("#", signs[sign])
  for path in ["2019-09-15.html", "news.html", "diary.html", "fees.html"] {
    expect around_sum(path, markup.replace("#", amount.text()))
      == around_sum(path, markup.replace("#", "2515"))
  }
}

test "a date and a time beside a sum are still read" {
  text = each(
    "£5 12 October 2019 7pm",
    "12 October 2019 £5, at 7pm",
    "12 October 2019 € 5, at 7pm",
    "5€ 12 October 2019 7pm",
    "£5-12 October 2019 7pm",
    "12 October 2019, £5-7pm",
    "12 October 2019 £ to follow, at 7pm",
  )
  expect parish([("news.html", "Supper {text}")]).of("Supper") == ["event 2019-10-12 19:00"]
}
