# Reviews

## 2027-01-07, at f695ebe

Tried in the built program: growing (links, lists, kinds, added dates and times), ways of writing
dates and times, dates above an announcement, furniture, tables, sermons, broken markup, many of
the limits in README.md and NOTES.md, links, pipes, odd file names, and an OUT inside SITE. In
20,000 random sites with random answers, nothing panicked, no marked word was lost, and the new list
always gave the same import. None of 900 pages with a shape repeated 6,000 times took a second.

Below, a "sheet" is notices/2019-09-15.html or the like, headed "Notices for" and its date, with
another paragraph of its own. The site also has an undated page.

### Bugs, worst first

**1. A time such as "7.30", with no am, pm or "at", is missed. Different days are then merged, and
events get the wrong start with no warning.** In news.html:

    <h1>News</h1>
    <h2>Saturday 5 October 2019</h2><p>Concert, 7.30 in the hall.</p>
    <h2>Saturday 12 October 2019</h2><p>Concert, 7.30 in the hall.</p>

- Right: two events, as with "7:30". SPEC.md never merges different dates, README.md keeps apart
  what has a time under two date headings, and NOTES.md reads a time without am or pm as a guess.
- Seen: one notice with a `merged` row. The concert on the 12th isn't imported. So too with "8.00
  Holy Communion" and "18.30 Evensong" under two Sundays, and "10.30 Funeral" under "This week" on
  two sheets.

In diary.html, under `<h1>Diary</h1>`:

    <p>Saturday 19 October 2019 - Fair 10.00 - 12.30, lunch at 1pm</p>
    <p>Saturday 5 October 2019, 19.30 Concert</p>

- Right: 10:00 to 12:30, and 19:30, or at least a row that doubts the time (rule 5).
- Seen: the fair starts at 13:00, and the concert has no time. Neither has a row about its time.

On two sheets, "Supper: Saturday 5 October at 7pm." and then the same with "Now starts 7.30.":

- Right: two entries, since rule 2 covers a time in words that were added.
- Seen: one event at 19:00.

**2. In news, announcements under different weekdays are merged.** The sheet of 15 September has
the first of these, and that of the 22nd has the second:

    <table><tr><td>Tuesday<td>Mass at 9am<tr><td><td>Funeral at 2pm</table>
    <table><tr><td>Friday<td>Mass at 9am<tr><td><td>Funeral at 2pm</table>

- Right: two funerals, on the 17th and the 27th. Rule 2 holds "also where the date stands above
  them". Both have a time, and no limit in README.md covers them.
- Seen: one "Funeral at 2pm", with a `merged` row. So too with `<p>Tuesday</p><p>Funeral at
  10am</p>` and the same for Friday. And in diary.html, "Quiz night at 7pm" after `<p>October</p>`
  is merged with the one after `<p>November</p>`.

**3. The word "monthly" merges different days, however far apart.** notices/2019-09-15.html and
notices/2020-03-15.html each have "The next monthly walk is on the 21st at 2pm."

- Right: two entries, for 21 September and 21 March (rule 2). It gives two without "monthly".
- Seen: one piece of standing information, with a `kind` guess and a `merged` row.

**4. Notices that say "charity needs" or "Charity night" are taken for a footer, though they
differ.** Three sheets end with "Charity night this Friday at 6pm.", "... at 7pm." and "... at 8pm."
Or they end with "Our charity needs £900 more.", "£500" and "£100".

- Right: three notices, as with "Our roof needs £900 more." Furniture is known by its repetition,
  and each of these is on just one page.
- Seen: none is imported. Each has a `furniture` row that says it repeats from page to page.

**5. After a date with its month first, the next number is read as another day.** A sheet has
`<b>Fair:</b> Saturday October 12, 25 stalls, at 2pm`.

- Right: an event on 2019-10-12, whose weekday agrees with the sheet's date.
- Seen: an event with no `date`, since it's put on "25", with a `year_missing` and an `event_day`
  row for that. In a diary, "Tuesday October 1, 7.30 Choir" gains a 7 October and the title "30
  Choir".

**6. Some repeats that differ only in punctuation or emphasis aren't merged.** On two sheets:

| First | Second |
|-|-|
| Supper on Saturday 5 October at 7pm. | Supper on Saturday 5 October at 7 p.m. |
| Helpers wanted at St Mary's. | Helpers wanted at St Marys. |
| `Please <a href=https://e.org/>give here</a>.` | The same, with `<b>here</b>` in the link |

- Right: one entry each. Repeats have "the same words and links, apart from case, spacing and
  punctuation".
- Seen: two each. The first two pairs have no `look_alike` row either.

**7. Visible text after an unclosed hidden `<dt>` isn't imported.** A sheet has
`<dl><dt hidden>Old<dd>Bells need ringers</dl>`.

- Right: "Bells need ringers" is imported, since HTML ends a `<dt>` at the next `<dd>`.
- Seen: it has a `hidden` row, which says that readers didn't see it.

### For the owner to decide

These look deliberate, or are named as limits, but could hurt. Each was seen.

- **Links that differ can vanish as a menu.** Three sermons each have "Listen | Watch | Slides",
  linked to their own recordings. That's one `furniture` row, and the nine addresses are in neither
  the import nor the review list. Should a menu need the same addresses, or its links be listed?
- **A changed rota or timetable is merged with the old one** if a cell only moves to an empty
  column. "St Ann | 9am | (empty)" under "Sundays | Fridays" becomes "St Ann | (empty) | 9am", and
  only the first is imported. The `merged` row shows no difference.
- **A cancelled or moved event is imported on its old day.** Adding "Cancelled.", "Moved to 12/10."
  or "Moved to the 12th because of rain." is growth. The words are kept, but the only sign is a
  `merged` row, below all the guesses. Should it be a `check` row for an event?
- **One week's extra sentence stays for good.** "For Ann." gains "For Bob." and loses it the next
  week, and the import has both. For standing information, "Cancelled in October." stays too.
- **What has no time is merged across days.** So is "Soup in the hall" under two Fridays in news,
  and a baptism under "Next week" or "The office is closed" under "This week" on two sheets.
- **Some with a time are too:** "Quiz at 7pm" after two rows whose date is in the second column, and
  christmas2013.html with christmas2019.html.
- **A notice that ends every sheet is left out as a footer,** if the site has only dated sheets.
- **A sermon that's filed on the 13th and headed the 15th is published on the 13th,** with no
  `page_date_conflict` row.

## 2027-01-07, at 0d318d7

A second review, of the same code, so the bugs above are still open. Tried in the built program:
lines that only look like a date heading, dates in file and folder names, times beside names and
marks, overlapping tags, character sets, players, copied pages, and the edges of answers and their
file. Nothing panicked. Wherever the new list was given back as answers, it gave the same import.
10,000 pages, and 1,300 sheets with 10,406 answers, each took under a second. The slowest page, with
40,000 unclosed tags and as many list items, took 7 seconds. README.md's proofs weren't gone over
again. A "sheet" is as above.

### Bugs, worst first

**1. A sum of money on its own line is taken for a year. It's left out, and dates what follows.**
The sheet of 15 September 2019 has:

    <p>The fete raised:</p><p>£2013</p><p>Supper on Saturday 5 October at 7pm.</p>

- Right: the sum is imported, and the supper is on 2019-10-05, as with "£2515". Rule 4 fills in a
  year from the page's date, and a price isn't one.
- Seen: "The fete raised:" has no sum. The supper is on 2013-10-05 and is published in 2013, with no
  `check` row. With "£2015", it has no date.

In fees.html:

    <h1>Fees</h1><p>Wedding</p><p>£2000</p><p>Funeral</p><p>£2100</p><p>Ask Ann.</p>

- Right: one standing page with both prices, as with "£2500" and "£2600".
- Seen: three entries, with neither price. Two are published in 2000 and 2100. Each price has only a
  `page_date` row, which says that it "only gives a date".

**2. "Next newsletter" and its date are taken for the date of the notices that follow.** The sheet
of 15 September has:

    <p>Next newsletter: Sunday 6 October</p><p>Flowers wanted.</p>

- Right: two entries, both published on 2019-09-15, as with "Next meeting: Sunday 6 October".
  `published` is when it first appeared.
- Seen: the first isn't imported, and "Flowers wanted" is published on 2019-10-06, three weeks after
  its sheet, with no `check` row. With "Next magazine", if the sheet of the 22nd repeats the notice,
  it's published on the 22nd.

**3. Some plain times are missed, so different days merge and events get the wrong start.** These
aren't the "7.30" of the first review. In news.html, under `<h1>News</h1>`:

    <h2>Saturday 5 October 2019</h2><p>Mass, St Luke 10:30</p>
    <h2>Saturday 12 October 2019</h2><p>Mass, St Luke 10:30</p>

- Right: two events, as with "St Anne 10:30" (rule 2). It's a church, and no reading.
- Seen: one notice with a `merged` row. So too with "Concert 7/7.30pm" and "Concert at 7 in the
  hall."

In a diary, each of these has no row about its time (rule 5):

| Line | Right | Seen |
|-|-|-|
| Sunday 6 October 2019: St Luke 10:30, St Mary 6pm | 10:30, as a guess | 18:00 |
| Saturday 5 October 2019 Mass with Fr John 10:30 | 10:30, as a guess | No time |
| Sunday 20 October 2019: Mass 8am/10am | An `event_time` row, as with "8am, 10am" | 08:00 |

**4. An event that has moved to another time is imported at the old one.** A sheet has "The concert
on Saturday 5 October has moved from 7pm to 8pm."

- Right: 20:00 with no end, or at least an `event_time` row. NOTES.md says that "Postponed from 5 to
  12 October" is no range, and nor is this.
- Seen: 19:00 to 20:00, so it ends as it really begins. There's no row about its time.

**5. Struck-out text is imported as current if its tags overlap.** A sheet has either of these:

    <p><b><s>Fair:</b> Saturday 5 October at 2pm.</s></p>
    <p><s>Fair on Saturday 5 October at 2pm.<p>Supper on Saturday 12 October at 7pm.</s></p>

- Right: no event. HTML carries the line on as far as `</s>`, and NOTES.md says that struck-out text
  is reported and not imported.
- Seen: an event on 5 October from the first, and the supper from the second, with no line through
  them. Only "Fair:", or the first paragraph, has a `struck_out` row.

**6. A link with no `</a>` takes in the rest of the page, even past the next link.** A sheet has:

    <a href=https://a.org/>Tickets<br><a href=https://b.org/>Map</a>
    <p>Ask Ann for a lift.</p><h2>Supper</h2><p>All welcome.</p>

- Right: only "Tickets" links to a.org. In HTML the next `<a>` ends it, so the old page looked fine.
- Seen: "Ask Ann for a lift.", "Supper" and "All welcome." all link to a.org, with no row.

**7. A day of the month merges across months, depending on the next word.** The sheets of 15
September and 13 October both have "Supper on the 21st starting at 7pm."

- Right: two entries (rule 2), as without "starting". No word such as "monthly" is needed.
- Seen: one notice with a `merged` row.

**8. A file name's date is misread if another number comes before it.** Each of these pages is
`<h1>Notices</h1><p>Flowers wanted.</p>`, and has a `page_date` guess but no `check` row:

| Page | Right | Published |
|-|-|-|
| notices/lent-2-17-march-2019.html | 2019-03-17 | 2019-03-02 |
| 2018-2019/notices/september-2019.html | 2019-09 | 2018 |
| backup-2021-03-01/notices/2019-09-15.html | 2019-09-15 | 2021-03-01 |

NOTES.md takes the most exact date in the file name, and reports a conflict. In the last two, a
"Supper on Saturday 5 October at 7pm." also loses its date.

**9. A `merge` answer joins timetables whose days differ.** Two sheets each have a heading "Club"
over one of these, and the answer for `club` is `merge club-2`:

| First | Second |
|-|-|
| Every Tuesday at 10am and every Friday at 6pm | Every Friday at 10am and every Tuesday at 6pm |
| First and third Tuesdays at 10am | Second and third Tuesdays at 10am |
| Closed 7 to 11 October 2019 | Closed 7 and 11 October 2019 |

- Right: refused. Rule 2 holds "whatever I answer", and these days and times are plainly written.
- Seen: merged, and only the first is imported.

**10. A notice that's a link is left out as a menu if it lies between two repeated links.** Three
sheets have the links "Give online" and "Join the choir", each a paragraph. Between them is a link
that's different on each, such as "Funeral of Tom Smith, Friday at 2pm".

- Right: that one is imported. It's on just one page, and NOTES.md asks for three repeated links.
- Seen: a `furniture` row says that it repeats from page to page. Its address is listed nowhere.

### For the owner to decide

Each was seen.

- **An answer can land on another entry after a page is edited.** A sheet has "Quiz" on 11 October
  and "Quiz" on the 18th, a line each. Answer `drop` for the first, and then delete its line. The
  second takes its id and its line, and is dropped, with "Stale: 0". Should the row's `text` count?
- **A stale answer is shown just once.** If its row is left alone, the next list has no trace of it.
- **Some things are in neither the import nor the review list:** the address in "Email Ann
  `<ann@example.org>` to book.", which a browser hides too; the recording in `<audio><source
  src=sermon.mp3>`, whose row says only `<audio>`; and the address of a struck-out link.
- **A UTF-8 page that still says `charset=iso-8859-1` is garbled,** as "CafÃ©, Â£5", with no
  `encoding` row. A browser does the same, unless the old server said UTF-8.
- **`<base href>` is ignored,** so a link to form.pdf gets the wrong path, with the usual `old_link`
  row. **A raised figure joins its number:** `£5<sup>1</sup>` is imported as "£51", with no row.
- **Copies of a page can make it furniture on a small site.** With hall.html in three folders, alike
  but for "Last updated", and one other page, none of the three is imported.
- **A diary with each date under its event is shifted by one,** with no `event_day` row. "Quiz at
  7pm" takes the date of the fair above it.
- **"Advent Sunday: 1 December" among a sheet's notices joins those after it.** "Flowers wanted."
  and "Choir practice at 7pm." become one event.
- **The guess at am or pm ignores what's beside it.** "7:30 - 9:30" is 19:30 to 09:30, and "7:30 in
  the morning" is 19:30. Both have `half_of_day` rows.
- **A cell of review.csv can be longer than Excel's 32,767 characters.** Five "Mass" notices a week
  for 25 years gave one of 63,890, and a picture that's written into its page gave 3 million. No
  spreadsheet was tried.
