# Notes

## Rules that must always hold
1. None of my text is lost. Every block is in an entry, is recognized as site furniture, or is reported, whatever I answer.
2. Announcements that differ in a date or a time are never merged, also where the date stands above them or is in words that were added, and whatever I answer.
3. An announcement that's repeated from sheet to sheet is one entry, however the sheets are headed, apart from the heads that README.md lists. Growing never parts such repeats.
4. A missing year is filled in only when the page's date and the stated weekday agree. A date that I answer isn't a filled-in year, and fills in none.
5. Whatever was left out or guessed is on the review list, and every row that needs a person is at the top. A guess about a grown entry's kind or title is listed once, for its longest wording.
6. My old site and my earlier results are never changed, and I never get an import without its review list.
7. Nothing from the old pages can run as a script in the new site, or as a formula in my spreadsheet. `title` and `section` are plain text, for the content system to escape.
8. The date at the head of a sheet is never taken for a day of its diary.
9. On a page that holds sermons, none is cut into weekly notices, or loses its title. A page with one sermon gives one notice. On any other, a subheading or a rule still begins another entry.
10. Weekly sheets on the same site as sermons are still cut, and their repeats still merge.
11. An answer changes only the entries that it names, whatever the order of my rows. None changes an id, `html` or `dates_mentioned`, or causes another merge.
12. Running again with the new review.csv as my answers gives the same import.
13. An entry that has grown is imported with its fullest wording, and the day that it first came out.
14. A sum of money never dates anything.
15. A time keeps announcements apart whether I write it "7.30" or "7:30".
16. Where repeats share a date whose year is known, another date's passing doesn't part them, apart from the cases under "Merging".

## Other rules
Reading
- Pages are the .html, .htm, .shtml and .xhtml files. Symbolic links, and hidden files and folders, are reported and not read.
- A page that isn't UTF-8 and names no character set is read as Windows-1252, and reported.
- Comments, and hidden or struck-out text, are reported and not imported. Text that only a style sheet hides is imported.
- A row of a data table becomes one line, with " | " between its cells. A row with several lines in a cell, or a long one, does so only if it has a cell that's just a time, or is one of several with a date in a later column.
- In `html`, a row keeps each empty cell that lies between two with text, as in "First | | Ann", unless its column is empty in every row. A cell of spaces, or with only a picture, is empty. One that spans columns counts once for each, and a cell's text is in its first column. Titles, dates and merging don't see empty cells.
- A link with no `</a>` ends at the next `<a>`, even one with no address, or with the element that it's in.
- A link within the old site is rewritten as a path from its top, and reported.
- The links of a date or a label that's left out are in its row's `outcome`. Those of furniture aren't listed.

Furniture
- Text is repeated if it's on three different pages, or on both pages of a site that has two.
- A run of three or more repeated links is a menu, wherever it is.
- Other repeated text is furniture only at the top or the bottom of a page, and never if it has a date. It also has to read like a footer, be on most pages, or lie in a short banner or footer.
- Text that's only on dated issues is, in doubt, an announcement.

Dates and times
- A page's date is the most exact of those in its file name, a heading that names an issue, and a title that no other page shares. On a tie they count in that order, and a conflict is reported. Failing those, it's the "last updated" line. A file's own time is never used.
- A "last updated" or "posted" line has only those words, its date, and perhaps who wrote it. "Update: now on 12 October" is an announcement. A copyright or webmaster's line that says "last updated" before its date is such a line too. In a longer line, a date straight after "updated" or an opening "posted" is no event's day.
- A line that dates the next newsletter, magazine, bulletin, sheet or the like is read as if it said "issue". It's an announcement, and dates nothing else. That covers "next month's parish magazine", and a title such as "Next newsletter" straight over a plain date. "Notices for next Sunday" still dates what follows.
- On a page that covers years, "the page's date" is the date that the page puts on that part of itself, if there is one.
- A date's weekday stands straight before it, before it with only "morning", "afternoon", "evening" or "night" and perhaps a comma between, or alone in round or square brackets straight after it. If there's one on each side, the first counts. After a range or a list of days, the brackets are the last day's.
- "Sunday morning, 6 October" is a date heading like any other, and keeps what's under it apart from what's under "Sunday evening, 6 October".
- The page's date and a weekday "agree" when the day falls on that weekday within six months of the page's date, or later in the page's own year.
- The start of "28 September - 2 October 2019" has the year of its end, if the range ends in the same month or the next.
- A sum is a figure with any currency sign before it, or touching its end, or with "€" after it. It takes in its thousands, its pence, and the other end of "£7.50-8.50" or "£2000-2100". No part of it is a year, a day or a time.
- A number before a date isn't a day if it's part of a figure, follows a word such as "session", or has no weekday where the date has one. After another word, as in "Week 2 - 20 March", it's read as a day, and reported.
- A two-digit year is from 1970 to 2069, and is reported. After a month's name it needs a mark, as in "5-Oct-19" or "5 Oct '19".
- A year before 1990 is history, and dates no page, story or event.
- A page that gives only a year can fill in only that year.
- A stated year is kept even if the weekday disagrees, and that's reported.
- A date in the heading over an entry, such as "Mission week, 9/10/2019", is among the entry's dates if its year is known, and any guess about it is reported.
- A day without its month, such as "Saturday 5th", isn't read as a date.
- Without am or pm, 1 to 7 o'clock is after noon and 8 to 11 is before it, and that's reported. "11.30 Midnight Mass" is the half past eleven that's nearer to midnight, and the 2 of "2 and 4pm" is the last before 4pm. Those are reported too.
- A chapter and verse after a book of the Bible, in full or in short, isn't a time. That covers those that follow it after a semicolon or a dash, but not a figure with a colon after a reading with a point.
- A figure such as "7.30" is no time if a point or a colon joins it to a number before it, a point to one after it, or "%" follows it.
- An event's start is an `event_time` guess if it's in the hour from midnight, or follows "until", "by" or a number that may be a time. So is one such as "19.30" that doesn't follow "at", "from" or "until", unless one of the event's times has a `half_of_day` row.

Cutting and classifying
- A page is cut if its name, title or first heading says news or diary, if it's a dated issue, or if it has a news section or two dated parts. Any other page is one entry, and so is a page with one sermon.
- An entry begins at a heading, a short bold line, a rule or a date. Without a title, each paragraph of a week's notices is an entry, while a dated story runs to the next date.
- A heading over two or more dates in one style is a label, also where each has titles under it. If it's the page's own heading, has no date, and has just one date between it and the first story's title, it doesn't keep those stories from merging with another page's.
- A dateline heads a week's notices if it says "Sunday", "week" or "notices", if it's a Sunday with a diary under it, or if all of the page's datelines are Sundays.
- An event has a date, and a time or a word such as "concert", and doesn't look back as "thanks" does. In a diary, a date is enough if it begins a line or a row, and on a diary page wherever it is. Outside news, a time under a date is enough too.
- "Postponed from 5 to 12 October" is no range, and nor is one that would end before it begins. The event is on the first of its days that has a time beside it, or else on the first, as an `event_day` guess.
- In a diary, a line that begins with a date isn't a story, and ends an entry that's on another day. "1 December - Advent Sunday" is an event there, unless something is listed under it.
- Standing information is an uncut page, something regular such as "every Thursday", or an undated part of a page that isn't called news. The rest are notices.

The head of a sheet
- A sheet's head is in its first four blocks: its date, and any names above, beside or under that. The names are reported and not imported.
- The date is a Sunday, or the day that dates the page. On a dated page, a Sunday can be up to a week earlier or six days later. Elsewhere it's the only date in its style, outside a diary.
- A page with such a head is a sheet if it's a Sunday's, and shares a paragraph with another day's page. A single word doesn't count, and nor does a time with no date.
- It's also a sheet if it's named for a feast, such as "Trinity 13" or "Harvest", and its own name or a heading dates it, or it's one of a series. A series is the pages whose paths differ only in figures and months. If half of a series are sheets, all are.
- Otherwise a page isn't a sheet if most of its paragraphs are over 400 bytes, or if it looks like one event: its title names a gathering, or it gives a time straight after its date. If it's filed as "week15" or "2019-09-15", that takes both. A feast's repeats count even so.
- A diary page isn't a sheet, and nor is one whose path or first line says "services".
- A title in the style of a later notice's isn't a name, unless it's a feast's and opens the page, with a full date. Nor is a title with a time. A plain line such as "Sunday 22 September 2019 - Gift day" is a head only if it opens the page or names a feast.
- A title under the date, or on a sheet with no date at its head, is a name only if it would keep a repeat from merging. It has to be a feast's, or a first- or second-level heading that names no gathering.

Sermons and letters (README.md has the main rule)
- A page that holds sermons is never a sheet, and none of its dates heads a week's notices. It still counts as another day's page when the sheets are found.
- A page's first heading is the first heading or short bold line that isn't furniture. One that opens the page and was set aside counts too, unless it has a link, or also opens an undated page, as the site's banner does.
- The line that gives a page's date is the first of its first four blocks to name a day or a month. It has to be a dateline, to be a date that could head a sheet, or to agree with any date that the page has already, as a Sunday within six days does. A sentence counts only as the page's first text, with the page's own day. A line of a diary doesn't count, and nor does the first of several dated titles.
- A heading over one sermon is its title, even if it says "news". Of two headings above its text, the lower is the title and the upper the `section`, unless the date is above both, or the lower is a bold line or has the date in it.
- On a page with one sermon, the upper heading is the title too if the lower is the first of several in its style and has no date under it, or if only the line at its top dates a page that isn't called news. "Sermons" alone is still a label. A heading that follows a lesser line, such as "Preached on 15 September", is a `title` guess.
- A page's only sermon is published on its file name's day, even if the line at its top gives another. If only that line gives the day, and its year can't be filled in, it's still one notice. A "last updated" line doesn't count as a date.
- A page's only sermon has a `kind` guess if its text has a time, or a date that isn't its `posting_date`. It's never merged with another day's.
- Bold words that open a paragraph don't end a sermon, unless it has no date and its first paragraph opens that way too.
- A sermon's title and date stay with its text, even if the date is the more prominent, or a rule or a bold line follows them.
- A date heading with a Sunday's name, such as "Sunday 15 September 2019 - Trinity 13", both dates a sermon and titles it, if it has no other title.

The date that an announcement stands under (README.md has the main rule)
- A sheet's own date is its page's date, or a date heading at its top that has no other in the same style before any diary. Unless it's a Sunday, that diary has to be at least as prominent. A page that opens with the first of several date headings isn't a sheet, and nor is one that opens with a month straight over a day, unless its name or title gives it a month.
- On a page with a diary heading, a Sunday's date with a short name, such as "- Harvest", heads its sheet or its week as a bare date does. Over a single paragraph, it's also that paragraph's title, unless it's the head of a sheet by the rules above.
- A diary in news takes no day from the date above it. Its entries are published on its sheet's or its week's date, which also fills in their years. After the diary, that date holds again.
- A diary in news ends at a date heading that's more prominent than its own heading, or that says "notices" or the like. That date is the next week's, whose entries are published on it.
- Where a day of a diary in news is a Sunday's date, in the style of its week's or its sheet's date, each event under it has an `event_day` guess. The style is the level of heading, or bold, or plain. It reaches to the diary's next date heading.
- An event has at most one `event_day` row, for all of its repeats.
- In a dated sheet, a later date heading is a day that the sheet looks ahead to, and a list of events under it stays on that day. That doesn't apply to the coming Sunday at the top of the sheet, or to a Sunday that heads another week: it stands over a diary, or ends one in the style of the week before.
- A heading that says "week" is the date of an issue. So is a month or a year alone in news. Elsewhere that keeps announcements apart, but makes no event.
- A date heading reaches as far as the next date heading, or a more prominent heading. Past a heading that's only as prominent, or any heading if the date is plain text, announcements are kept apart but don't become events. That doesn't apply to bold lines, or to headings like the one directly under the date.
- A heading that begins with a date, as in "6 October - Harvest", reaches over the lesser headings under it, as far as a rule.
- What a date heading would make an event moves to a nearer dated line, even if it has no time or is regular. A line that only repeats the heading's day changes nothing.
- A dated line also ends at a line that begins with a day but no month, such as "Sat 12th". It doesn't end at a date in the middle of a line.
- Such a day keeps what follows it apart from what follows another, but makes no event. So does a date or a year in any heading over the entry, unless it's an issue's, or in the `<title>` of a page that isn't cut.
- A weekday or a month is alone if only marks are beside it. If it's a heading, it reaches over lesser ones. It ends with a table only if it's in that table, and also ends at a line that's just a date.
- A month alone reaches over days such as "Sat 12th". Of it and a dated line, the nearer counts, so an earlier dated line makes no event of what follows the month.
- A section is a diary if its heading says "diary", "calendar", "events", "what's on" or "this week". In a dated sheet, so is a table whose rows begin with dates, as far as its last row. "This week" at the head of a sheet names the sheet.
- A bold title that's on a dated line's day has no date itself, and isn't a general heading such as "Coming up". Other lines and other such titles may come between. Its entry ends at the next line that begins with a day, or is just a date or a month. If the dated line is itself under such a title, the diary puts its titles first.
- Outside news, a time with no weekday isn't regular under any of these dates, so "Monthly quiz at 7pm" under two months is two notices. Under a month with no year, only what says "monthly" or "month" stops being regular. "Fridays" and "Mon-Fri" name a weekday, and "weekdays" doesn't.
- "Tomorrow", "next Sunday" and another weekday are dates of an announcement's own. "Tonight" and the weekday that it stands under aren't. A deadline is one only in news.

Merging
- Repeats have the same words and links, apart from case, spacing and punctuation. A mark between two numbers counts, and so does the dash of a range. The earliest is the one that's imported, or the earliest with the longest wording if the entry has grown.
- "On Tuesday", in two weeks' sheets, differs in a date, so the two aren't merged. "Every Tuesday" is merged.
- "In a fortnight", and "in" a number of days or weeks (in figures, "a", or "one" to "ten"), differ in a date as "next week" does. A heading such as "Raised in three days" doesn't begin a diary.
- A repeat with no full date isn't merged after a pause of over 45 days, unless it's standing information.
- What's dated only by a year repeats anything from that year, and counts as appearing on 31 December. So the same notice on two years' pages is two entries.
- A date whose year is unknown is merged only between dated issues. It's taken for the next such day after its issue, but stays the same day once it has passed if the announcement has a full date, in it or above it. That holds for growing and for `merge` too. Since rule 2 comes first, it doesn't hold after a pause of over six months, once all of the full dates are past.
- What looks back, as "thanks" does, is an event only until its own day. Its later repeats are a notice, and so another entry.
- A weekday fills in a past date's year for only six months, so a repeat later than that is another entry.
- Entries that share a title but weren't merged are reported, unless they're events on different days.

Growing (README.md has the main rule)
- A line break counts as a space, and not as a new paragraph. A closing quote or bracket after the full stop isn't a space. Marks alone aren't more words.
- The longer has just the shorter's links before the added words, and stands under the same heading and date, where those count for a repeat.
- The added words may give one of its dates or times again. They may name a weekday or a month that isn't read as a date, as in "Not in August."
- A month counts as its first day and a year as its last, as for any repeat. What's undated, or dated only by a "last updated" line, doesn't grow, and nothing grows into it.
- Each wording came out on its own first day, whatever has joined it. But a pause is counted from the last time that any wording of the entry appeared.
- Several may grow into one, unless that would join two across a long pause. Then it takes the one that came out first.
- A sermon that's titled by its date heading or its page's `<title>` doesn't grow into an entry with another title, since rule 9 comes first.
- A grown entry has the place in the import, and so the turn for an id, of its earliest source. Sources from one day are in the order of page name and line.
- Its `merged` row has all that follows its shortest wording, as the longest writes it. Its `kind` and `title` rows name only the places of the longest wording, and other guesses are listed for every wording.

Writing
- The import is for no particular content system. It's the same entries as JSON and as CSV.
- In `html`, a numbered list stays numbered, and each item has the number that it had, in figures even if it had letters. Lists aren't nested, so one that's broken by another, or whose numbers jump, goes on as a new list from that number.
- A weekly notice, or any other entry that's cut out of a numbered list, shows no number.

Answers (README.md has the main rules)
- The file is UTF-8, with commas. Its headings may be in capitals, and spaces around a cell don't count. It can't be read if it has one of the four columns twice, or an answered row has text beyond the last heading.
- Rows are numbered as a spreadsheet shows them, so a blank line counts, and a line break in a cell doesn't.
- A day is written in full, as 2019-10-08, also for `published`. A time is 19:45 or 9:30, and may end after midnight.
- An added row's `where` is a page's name, with no line. It has to be one of the entry's pages before any merge.
- An unreadable answer is refused even if it's stale, and so is anything but `ok` with no `entry`. Otherwise a stale answer is never refused. Its row is at the very top, with its old topic as the `outcome`.
- Saying the same thing twice is no disagreement. If several of my rows match one row, it keeps all of their answers, with any title last.
- An entry can't be merged into two others, or into one that's merged away itself.
- An entry that's gone has a `dropped` or a `merged_away` row, whose `outcome` has its links. A replaced title has an `old_title` row, unless the new one is the same.
- After a `merge`, an entry's own sources come first. In choosing the earliest `published`, a month counts as its first day and a year as its last, as for any repeat.
- A `merge` goes by what the pages say, and not by my `date` or `time`. Each has to give the same dates and times, though it may give one twice. If there are several times, they and the dates have to be in the same order. Events have to start and end alike.
- Nor may they name different weekdays, days of the month, months or years apart from their dates, as "every Tuesday" and "every Friday" do, or "this month" and "next month". Any number from 1990 to 2199 counts as a year there, unless it's a price. One that names none may be merged with one that does.
- A day that can't be told, such as "tomorrow" or a date with no year on an undated page, is never merged. Nor are two with a time or a date, but no full date, that appeared over six months apart, unless one is standing information.
