# Notes

## Open questions
- **Which content system?** The spec names none. The program writes JSON for any system, and the same entries as a WordPress import.
- **What is "the page's date" on a news page that covers years?** It's taken to be the date that the page puts on that part of itself, if there is one. Otherwise a story from 2013 would be judged by "last updated 2019".
- **When do the page's date and a weekday "agree"?** When the day falls on that weekday within six months of the page's date, or later in the page's own year.
- **Does "on Tuesday", in two weeks' sheets, differ in a date?** It's taken to, so the two aren't merged. "Every Tuesday" is merged.

## Rules that must always hold
1. None of my text is lost. Every block is in an entry, is recognized as site furniture, or is reported.
2. Announcements that differ in a date or a time are never merged.
3. A missing year is filled in only when the page's date and the stated weekday agree.
4. Whatever was left out or guessed is on the review list.
5. My old site and my earlier results are never changed, and I never get an import without its review list.
6. Nothing from the old pages can run as a script in the new site, or as a formula in my spreadsheet.
