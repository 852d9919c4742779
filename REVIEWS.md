# Reviews

## 9 January 2027, after Absences (c5bc6a4)

I found two bugs, in a form and on paper, and none in the counting. In every case below, today is
9 January 2027, and she hasn't left since her latest entry unless it says otherwise.

### What I tried

All of it was on the built page, in Chromium.

- 260 generated records against a day-by-day model of my own, with no difference. They had lost
  stamps, areas of two countries, every kind of limit and period, and trips. I compared today's
  counts, each limit's lines, a trip's lines about limits, and each country's Days away and line.
  They had no documents, and no two crossings on one day.
- Saving twice, adding an earlier crossing while Absences was open, Undo on its last page, Ctrl+Z in
  a form, dates half typed or with a five-digit year, and a trip let go outside the strip.
- Replacing the record and getting it back, two tabs with one frozen or gone back to, full storage,
  a backup and a saved record that were cut short, and a time zone that's a day ahead.
- A4 printouts of up to ten pages, odd text in notes, limits of a century, and each known limit.
- 7,826 crossings with 1,203 missing stamps, 1,000 documents and 20 trips. Undo took 5 s, and
  lengthening a trip by a day 3.5 s.

### Bugs

**1. A limit is saved without a country that its form shows, and a trip that exceeds it then fits.**

- Input: Entered Argentina on 1 Jan 2025, and a trip to Spain from 1 Feb to 30 Jun 2027. Add a
  limit. Under Countries, type "Italy" and press Enter, then type "Spain" and press Tab. Enter 90
  days in any 180. Countries still shows Italy and Spain. Press Save.
- Right: The limit has both countries, or the form refuses until Spain is chosen or cleared. The
  brief applies the limits that she has entered, and the crossing and trip forms take a name that's
  typed in full. With both, the trip exceeds it on 2 May 2027.
- Seen: The form closes with no warning, the limit is for Italy alone, and the 150-day trip says
  "This trip fits your limits." The only sign is that the limit's wording, in the form and on its
  lane, doesn't name Spain.

**2. One long link in a note cuts off other crossings' notes on paper.**

- Input: Give one crossing a note that's a link of 180 characters, with no space or hyphen. Give
  another the note "Flew home for my father’s operation, with the permission of the comune. The
  hospital’s letter is in the blue folder, on page 12, and its sworn translation is with the
  adviser." Print on A4.
- Right: Both notes are printed whole, since README.md says that a printout has every row.
- Seen: The table runs off the right of the page. The link is cut, and the other note ends at "on
  page 12, and its". A link of 135 characters is cut too, and so is a long file name in Documents.
  No date or count is lost.

### For the owner to decide

These follow README.md, but could hurt her.

1. **A day's true order is overruled, which can hide an absence.** She entered Italy on 1 Jan 2026,
   and left in January with no stamp. On 1 Jun she crossed from Switzerland to Italy and back, and
   enters those in that order, as the page asks. She entered Italy on 3 Jun. The page swaps the two
   crossings without saying so, since fewer stamps are then missing. Absences says "0–1 absences,
   0–1 days away in all", and residence with at most 90 days away in a row from 1 Jan 2026 reads 374
   and "Never broken so far." She was away for four months. Known limits, and How days are counted,
   only speak of a day that's read as she entered it. Should the page say when it reorders one?
2. **A stay that has neither stamp counts for nothing, even with a document.** She entered Argentina
   on 1 Jan 2026, crossed to Spain on 1 Sep 2026 and back on 5 Jan 2027, and has a lease for Italy
   from 10 Sep to 30 Dec 2026. The lease is set aside with its warning. But a limit of 90 days in
   Italy in any 180 reads 0 and "Never exceeded so far", a trip there from 20 Jan to 20 Mar 2027
   fits, and Missing stamps says "None. Every count is a single, exact number." Absences from Spain
   leaves out the 112 days. Should a document that's set aside keep those from reading as certain?
3. **Days before her first stamp are certain days away.** She entered Argentina on 1 Jan 2025, and
   crossed to Italy on 1 Jan 2026. At most 90 days away from Italy in total, from 1 Jan 2024, says
   in red "It was first exceeded on 31 Mar 2024", though nothing says where she was in 2024.
4. **Part of a name can be saved as another country.** Typing Switzerland's code "CHE" under
   Entered, and pressing Save, saves Seychelles. It's the only match in the list, and she needn't
   choose it.

The six known limits behave as README.md says, and the owner has let them stand. The second now
reaches Absences too. Enter Italy on 1 Jan 2026, and a day trip to Switzerland on 1 Jun with its
way out entered twice, and no later stamp. Absences then has "1 Jun 2026, Not yet, 222", with no
mark or range. Add the exit for Switzerland doesn't clear it, if that's how the way back is entered.

## 9 January 2027, a second look (a154c1d)

I found three small bugs, and none in the counting. The first question for the owner could hurt her
more than any of them. Today is again 9 January 2027, and she hasn't left since her latest entry.

### What I tried

All of it was on the built page, in headless Chromium, and aimed at what the review above left out.

- 210 generated journeys with lost stamps, true documents and answers, most with several crossings
  on one day. I left out three whose crossings weren't listed as entered. In the rest, the truth was
  in range for each limit on three days, for Days by year and for each country's line of absences.
  Adding their 304 missing stamps through the form completed every stay.
- 80 generated plans. The verdict during a drag was the same after a reload. In the 56 that had an
  earliest start, the trip fitted there, and not a day sooner.
- Trips that follow one another, that are under way or that have ended, and days passing on an open
  page. Searching and sorting the tables, the CSV, and Ctrl+Z after a deletion or in the search.
- Backups with a byte order mark, in UTF-16, empty, doubled or of 1.8 MB. Blocked storage, broken
  Unicode in a note, odd numbers, 30 February, a country chosen twice, and a record from 1925.
- A limit of 29 countries, at a phone's width and on paper, and printing in dark mode.

### Bugs

**1. A printout gives the counts of the day under the pointer, beneath "Counts on" another day.**

- Input: Entered Italy on 1 Jan 2024, with at most 1,000 days there in total from that day. Leave
  the pointer resting in the middle of the strip, and have the browser print. I used Chromium's
  print to PDF, with no dialog. Export's Print gave the right day.
- Right: The paper says "Counts on" 9 Jan 2027, and that day's count is 1,105, "105 over".
- Seen: It says "Counts on" 9 Jan 2027, and then "720 of 1,000 days" and, in green, "280 to spare".
  Those are for 20 Dec 2025, as the axis and the small "Counting" line show. The red lines about the
  excess are still there. Unbroken residence follows the pointer too, and has no "Counting" line.

**2. Sorted with the oldest first, Crossings lists each day's crossings backward.**

- Input: Entered Italy on 1 Jan 2024, and crossed to Switzerland and back on 1 Jun 2026, entered in
  that order. Click Date.
- Right: The entry to Italy, then Italy to Switzerland, then Switzerland to Italy. The page asks for
  a day's true order, and this table is where she checks it.
- Seen: The entry to Italy, then Switzerland to Italy, then Italy to Switzerland, which reads as if
  she had ended in Switzerland. No count changes.

**3. A trip that has ended is offered an earliest start.**

- Input: The record of question 2 below. Click Check this trip on the trip to Argentina.
- Right: README.md says that "a trip that has ended only says that".
- Seen: Beside that line are "Earliest start that fits: 14 Dec 2027" and Move it there. They stay
  once she has entered the trip's crossings.

### For the owner to decide

1. **The earliest start can rest on a night in Italy that she never planned.** She entered Italy on
   1 Jan 2024, and her residence allows 90 days away in a row from then. She plans Argentina from
   1 Feb to 15 Apr 2027, and Uruguay from 15 Apr to 30 Jun. The page rightly says that this breaks
   residence on 3 May, and offers "Earliest start that fits: 16 Apr 2027". After Move it there, it
   says "This trip fits your limits", since 15 and 16 April now count as days in Italy. Only a
   sliver of the Between trips bar shows that. If she takes the night boat instead, she's away for
   149 days, and with those stamps the page says "It was first broken on 3 May 2027."
   - One trip is enough. She has been in Argentina since 1 Nov 2026, with Italy under Between trips.
     A trip there from today to 30 Mar breaks residence, and the page offers tomorrow, which "fits".
   - This follows README.md's rule for the days between trips. Should a trip that only fits by her
     going home in between say so?
2. **A trip that has ended with no crossings drops out of the counts, with no warning in view.** She
   entered Italy on 1 Jan 2024, and may be away 90 days in any 365 from then. She planned Argentina
   for 1 Oct to 20 Dec 2026 and went, but hasn't entered the stamps. A new trip to Spain, 1 Feb to
   15 Mar 2027, "fits", the limit has "90 to spare", and Missing stamps says "None". With the
   stamps, Spain exceeds it on 13 Feb. The old trip's warning only shows if she checks that trip.
   Should it show beside the others' verdicts?
3. **An entry that's dated before its exit loses the stay.** That happens on a flight east over the
   date line. She entered New Zealand on 1 Jan 2026, left just after midnight on 11 Mar, and entered
   Chile on 10 Mar. A limit of 90 days in Chile in any 180 reads exactly 0 and "Never exceeded so
   far", though the truth is 180. Three stamps are listed as missing when none is, and she isn't
   offered "I haven't left since". It isn't among Known limits, or README.md's three ways that
   stamps can be misread. Should the page tell her to give both stamps one date?

Also, a margin such as "994–1,028 to spare" runs out of its label and into the chart, most of all on
paper. It could still be read.
