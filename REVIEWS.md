# Reviews

## 2027-01-07, at f695ebe

Tried in the built program: growing (links, lists, kinds, added dates and times), ways of writing
dates and times, dates above an announcement, furniture, tables, sermons, broken markup, many of
the limits in README.md and NOTES.md, links, pipes, odd file names, and an OUT inside SITE. In
20,000 random sites with random answers, nothing panicked, no marked word was lost, and the new list
always gave the same import. None of 900 pages with a shape repeated 6,000 times took a second.

Below, a "sheet" is notices/2019-09-15.html or the like, headed "Notices for" and its date, with
another paragraph of its own. The site also has an undated page.

### Bugs, worst first

**1. A time such as "7.30", with no am, pm or "at", is missed. Different days are then merged, and
events get the wrong start with no warning.** In news.html:

    <h1>News</h1>
    <h2>Saturday 5 October 2019</h2><p>Concert, 7.30 in the hall.</p>
    <h2>Saturday 12 October 2019</h2><p>Concert, 7.30 in the hall.</p>

- Right: two events, as with "7:30". SPEC.md never merges different dates, README.md keeps apart
  what has a time under two date headings, and NOTES.md reads a time without am or pm as a guess.
- Seen: one notice with a `merged` row. The concert on the 12th isn't imported. So too with "8.00
  Holy Communion" and "18.30 Evensong" under two Sundays, and "10.30 Funeral" under "This week" on
  two sheets.

In diary.html, under `<h1>Diary</h1>`:

    <p>Saturday 19 October 2019 - Fair 10.00 - 12.30, lunch at 1pm</p>
    <p>Saturday 5 October 2019, 19.30 Concert</p>

- Right: 10:00 to 12:30, and 19:30, or at least a row that doubts the time (rule 5).
- Seen: the fair starts at 13:00, and the concert has no time. Neither has a row about its time.

On two sheets, "Supper: Saturday 5 October at 7pm." and then the same with "Now starts 7.30.":

- Right: two entries, since rule 2 covers a time in words that were added.
- Seen: one event at 19:00.

**2. In news, announcements under different weekdays are merged.** The sheet of 15 September has
the first of these, and that of the 22nd has the second:

    <table><tr><td>Tuesday<td>Mass at 9am<tr><td><td>Funeral at 2pm</table>
    <table><tr><td>Friday<td>Mass at 9am<tr><td><td>Funeral at 2pm</table>

- Right: two funerals, on the 17th and the 27th. Rule 2 holds "also where the date stands above
  them". Both have a time, and no limit in README.md covers them.
- Seen: one "Funeral at 2pm", with a `merged` row. So too with `<p>Tuesday</p><p>Funeral at
  10am</p>` and the same for Friday. And in diary.html, "Quiz night at 7pm" after `<p>October</p>`
  is merged with the one after `<p>November</p>`.

**3. The word "monthly" merges different days, however far apart.** notices/2019-09-15.html and
notices/2020-03-15.html each have "The next monthly walk is on the 21st at 2pm."

- Right: two entries, for 21 September and 21 March (rule 2). It gives two without "monthly".
- Seen: one piece of standing information, with a `kind` guess and a `merged` row.

**4. Notices that say "charity needs" or "Charity night" are taken for a footer, though they
differ.** Three sheets end with "Charity night this Friday at 6pm.", "... at 7pm." and "... at 8pm."
Or they end with "Our charity needs £900 more.", "£500" and "£100".

- Right: three notices, as with "Our roof needs £900 more." Furniture is known by its repetition,
  and each of these is on just one page.
- Seen: none is imported. Each has a `furniture` row that says it repeats from page to page.

**5. After a date with its month first, the next number is read as another day.** A sheet has
`<b>Fair:</b> Saturday October 12, 25 stalls, at 2pm`.

- Right: an event on 2019-10-12, whose weekday agrees with the sheet's date.
- Seen: an event with no `date`, since it's put on "25", with a `year_missing` and an `event_day`
  row for that. In a diary, "Tuesday October 1, 7.30 Choir" gains a 7 October and the title "30
  Choir".

**6. Some repeats that differ only in punctuation or emphasis aren't merged.** On two sheets:

| First | Second |
|-|-|
| Supper on Saturday 5 October at 7pm. | Supper on Saturday 5 October at 7 p.m. |
| Helpers wanted at St Mary's. | Helpers wanted at St Marys. |
| `Please <a href=https://e.org/>give here</a>.` | The same, with `<b>here</b>` in the link |

- Right: one entry each. Repeats have "the same words and links, apart from case, spacing and
  punctuation".
- Seen: two each. The first two pairs have no `look_alike` row either.

**7. Visible text after an unclosed hidden `<dt>` isn't imported.** A sheet has
`<dl><dt hidden>Old<dd>Bells need ringers</dl>`.

- Right: "Bells need ringers" is imported, since HTML ends a `<dt>` at the next `<dd>`.
- Seen: it has a `hidden` row, which says that readers didn't see it.

### For the owner to decide

These look deliberate, or are named as limits, but could hurt. Each was seen.

- **Links that differ can vanish as a menu.** Three sermons each have "Listen | Watch | Slides",
  linked to their own recordings. That's one `furniture` row, and the nine addresses are in neither
  the import nor the review list. Should a menu need the same addresses, or its links be listed?
- **A changed rota or timetable is merged with the old one** if a cell only moves to an empty
  column. "St Ann | 9am | (empty)" under "Sundays | Fridays" becomes "St Ann | (empty) | 9am", and
  only the first is imported. The `merged` row shows no difference.
- **A cancelled or moved event is imported on its old day.** Adding "Cancelled.", "Moved to 12/10."
  or "Moved to the 12th because of rain." is growth. The words are kept, but the only sign is a
  `merged` row, below all the guesses. Should it be a `check` row for an event?
- **One week's extra sentence stays for good.** "For Ann." gains "For Bob." and loses it the next
  week, and the import has both. For standing information, "Cancelled in October." stays too.
- **What has no time is merged across days.** So is "Soup in the hall" under two Fridays in news,
  and a baptism under "Next week" or "The office is closed" under "This week" on two sheets.
- **Some with a time are too:** "Quiz at 7pm" after two rows whose date is in the second column, and
  christmas2013.html with christmas2019.html.
- **A notice that ends every sheet is left out as a footer,** if the site has only dated sheets.
- **A sermon that's filed on the 13th and headed the 15th is published on the 13th,** with no
  `page_date_conflict` row.
