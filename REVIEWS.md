# Reviews

## 9 January 2027, after Absences (c5bc6a4)

I found two bugs, in a form and on paper, and none in the counting. In every case below, today is
9 January 2027, and she hasn't left since her latest entry unless it says otherwise.

### What I tried

All of it was on the built page, in Chromium.

- 260 generated records against a day-by-day model of my own, with no difference. They had lost
  stamps, areas of two countries, every kind of limit and period, and trips. I compared today's
  counts, each limit's lines, a trip's lines about limits, and each country's Days away and line.
  They had no documents, and no two crossings on one day.
- Saving twice, adding an earlier crossing while Absences was open, Undo on its last page, Ctrl+Z in
  a form, dates half typed or with a five-digit year, and a trip let go outside the strip.
- Replacing the record and getting it back, two tabs with one frozen or gone back to, full storage,
  a backup and a saved record that were cut short, and a time zone that's a day ahead.
- A4 printouts of up to ten pages, odd text in notes, limits of a century, and each known limit.
- 7,826 crossings with 1,203 missing stamps, 1,000 documents and 20 trips. Undo took 5 s, and
  lengthening a trip by a day 3.5 s.

### Bugs

**1. A limit is saved without a country that its form shows, and a trip that exceeds it then fits.**

- Input: Entered Argentina on 1 Jan 2025, and a trip to Spain from 1 Feb to 30 Jun 2027. Add a
  limit. Under Countries, type "Italy" and press Enter, then type "Spain" and press Tab. Enter 90
  days in any 180. Countries still shows Italy and Spain. Press Save.
- Right: The limit has both countries, or the form refuses until Spain is chosen or cleared. The
  brief applies the limits that she has entered, and the crossing and trip forms take a name that's
  typed in full. With both, the trip exceeds it on 2 May 2027.
- Seen: The form closes with no warning, the limit is for Italy alone, and the 150-day trip says
  "This trip fits your limits." The only sign is that the limit's wording, in the form and on its
  lane, doesn't name Spain.

**2. One long link in a note cuts off other crossings' notes on paper.**

- Input: Give one crossing a note that's a link of 180 characters, with no space or hyphen. Give
  another the note "Flew home for my father’s operation, with the permission of the comune. The
  hospital’s letter is in the blue folder, on page 12, and its sworn translation is with the
  adviser." Print on A4.
- Right: Both notes are printed whole, since README.md says that a printout has every row.
- Seen: The table runs off the right of the page. The link is cut, and the other note ends at "on
  page 12, and its". A link of 135 characters is cut too, and so is a long file name in Documents.
  No date or count is lost.

### For the owner to decide

These follow README.md, but could hurt her.

1. **A day's true order is overruled, which can hide an absence.** She entered Italy on 1 Jan 2026,
   and left in January with no stamp. On 1 Jun she crossed from Switzerland to Italy and back, and
   enters those in that order, as the page asks. She entered Italy on 3 Jun. The page swaps the two
   crossings without saying so, since fewer stamps are then missing. Absences says "0–1 absences,
   0–1 days away in all", and residence with at most 90 days away in a row from 1 Jan 2026 reads 374
   and "Never broken so far." She was away for four months. Known limits, and How days are counted,
   only speak of a day that's read as she entered it. Should the page say when it reorders one?
2. **A stay that has neither stamp counts for nothing, even with a document.** She entered Argentina
   on 1 Jan 2026, crossed to Spain on 1 Sep 2026 and back on 5 Jan 2027, and has a lease for Italy
   from 10 Sep to 30 Dec 2026. The lease is set aside with its warning. But a limit of 90 days in
   Italy in any 180 reads 0 and "Never exceeded so far", a trip there from 20 Jan to 20 Mar 2027
   fits, and Missing stamps says "None. Every count is a single, exact number." Absences from Spain
   leaves out the 112 days. Should a document that's set aside keep those from reading as certain?
3. **Days before her first stamp are certain days away.** She entered Argentina on 1 Jan 2025, and
   crossed to Italy on 1 Jan 2026. At most 90 days away from Italy in total, from 1 Jan 2024, says
   in red "It was first exceeded on 31 Mar 2024", though nothing says where she was in 2024.
4. **Part of a name can be saved as another country.** Typing Switzerland's code "CHE" under
   Entered, and pressing Save, saves Seychelles. It's the only match in the list, and she needn't
   choose it.

The six known limits behave as README.md says, and the owner has let them stand. The second now
reaches Absences too. Enter Italy on 1 Jan 2026, and a day trip to Switzerland on 1 Jun with its
way out entered twice, and no later stamp. Absences then has "1 Jun 2026, Not yet, 222", with no
mark or range. Add the exit for Switzerland doesn't clear it, if that's how the way back is entered.
