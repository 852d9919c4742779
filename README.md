# Days Here and Away

This page counts the days that you've spent in each country and away from it, and checks them
against the limits that you enter. It's for someone whose residence, visa or citizenship depends on
those days, such as an Argentine who is preparing an Italian citizenship application from years of
passport stamps.

You enter your border crossings, and the limits that your adviser gave you. The page draws your
stays on a strip that you can zoom, with a running count for each limit. It shows which stamps are
missing, whether a trip that you plan would exceed a limit, and the earliest start that fits. It
knows no law, so ask your adviser whether days are counted this way in your case.

Read on for [how to run it](#running-it), [a worked example](#a-worked-example) and
[what's proved](#whats-proved-in-brief). Then come [the rules](#the-rules),
[the known limits](#known-limits) and [the detail of what's checked](#whats-proved-in-detail).

## Running it

The page runs in the browser with no server, and keeps your record there. It's written in Stet,
whose pages are experimental, and it has only been tried in Chromium. Run the first of these in the
project's folder, and open the address that it prints.

    stet run --watch    # serves the page
    stet test           # runs the tests, some of them in Chromium
    stet prove          # proves the claims
    stet release        # writes the site to site/dist

## A worked example

You moved to Italy, spent six months of 2026 in Argentina, and want to go back for five more in
2030. Say that your adviser allows you 300 days away in any five years.

1. The page opens on a made-up example, which is never saved. Click **Go to my own record**, which
   starts empty.
2. Use **Add a crossing** to save each of these. On the last, check **I haven’t left since**.

   | Date | Left | Entered |
   |-|-|-|
   | 1 Jan 2026 | | Italy |
   | 1 Mar 2026 | Italy | Argentina |
   | 1 Sep 2026 | Argentina | Italy |

   Missing stamps says "None. Every count is a single, exact number."
3. Click **Add a limit**, and then **Days absent**. Type Italy under Countries, and press Enter.
   Enter 300 under Most days allowed and 5 under Period’s length, and choose years under Unit. Click
   **Use my first entry, 1 Jan 2026**, and save.

   The limit reads 183 of 300 days, with "117 to spare". Those are the whole days from 2 March to
   31 August. Its line says "Never exceeded so far. Its peak was 183 days."
4. Click **Plan a trip**, and save one to Argentina from 1 Jan 2030 to 31 May 2030.

   The page says "It would exceed “Days away from Italy” on 29 Apr 2030." Beside that is "Earliest
   start that fits: 4 Nov 2030", when enough of your days in 2026 will leave the five years in time.
5. Click **Move it there**. The trip now runs from 4 Nov 2030 to 3 Apr 2031, and the page says "This
   trip fits your limits."

The limit's count and margin are for today, and so are its peak and the end of the window that it
names, as in "Counting 1 Jan 2026 – 1 Mar 2027". A trip can't start before today either. But in this
example only that window's end differs, for any today from 1 Sep 2026 to 1 Jan 2030. After that,
choose later dates for the trip. The test in site/src/readme.tests follows these steps.

## What else it does

- **You can enter stamps in any order of dates,** alone or in pairs. An entry with no exit, or an
  exit with no entry, is hatched on the strip and listed under Missing stamps.
- **You can narrow a stay that lacks a stamp.** Add a document, such as a hotel bill. Where nobody
  stamped you between two countries, say under Missing stamps that you went straight.
- **A limit can be on days present, days absent or unbroken residence,** for one country or several.
  Days are counted over a rolling period, in each calendar year or in total.
- **You can look at any day.** Move the pointer along the strip to slide each limit's window, and
  click to pin a day. Drag the strip to pan, and pinch or Ctrl-scroll to zoom.
- **You can drag a trip, or either of its ends.** The arrow keys move it too, and Escape gives up a
  drag. To plan a side trip, split the longer trip around it: Argentina until 15 April, Uruguay from
  15 to 17 April, and Argentina again from 17 April.
- **Four tables list your record.** They are Crossings, Days by year, Documents and Absences, which
  has each time away from a country, with its dates and length.
- **Export gives a backup, a spreadsheet of stays or a printout.** Ctrl+Z undoes a change.

## What's proved, in brief

The arithmetic is proved for every input. Given your stays as the page reads them from your stamps,
each limit's count is right. So are the first day over it among those that the page searches,
whether a trip fits, and its earliest start. Where stamps are missing, the true count is between the
lowest and the highest, so long as any documents and answers that you gave are true.

None of that helps if the page misreads your stamps, which it can do in
[four ways](#whats-proved-in-detail). One is when a stay has neither of its stamps.

The page around the arithmetic is only tested. That includes what it passes to the rules, the words
and drawings that it makes of their results, the forms, saving, backups and printing.

## The rules

### What must always hold

The first four are from the brief, which is SPEC.md.

- Counts are exact calendar days.
- No day counts twice for a country, however your records overlap.
- Where a stamp is missing, the page gives the lowest and highest possible counts.
- Only the limits that you've entered apply.
- A saved limit has every country that its form showed.
- Documents, and answers that you went straight, only narrow the range that the stamps alone give a
  count, and the order that you enter them in doesn't matter. With neither, every count is what the
  stamps alone give.
- If your documents and answers are true, the true count stays within the range wherever it does
  without them.
- No trip is said to fit while a past day of any of your trips is left out of the counts.
- The line that sums up Absences agrees with its rows, on the screen and on paper.
- Choosing a country for Absences changes no count, and nothing in your record.
- However you print, each limit's count, margin and window are those of the day under Counts on.

The rest are what the page does where the brief is silent.

### Stamps

- A missing exit may be on any day from the entry to the next crossing, and likewise a missing
  entry. Your latest entry lacks an exit until you say that you're still there, on any record of it.
- A stay or an absence that has neither stamp can't be known. Days between an exit and the next
  entry are in no country.
- One day's crossings are read in the order that leaves the fewest stamps missing. In a tie, or if
  there are more than six, they're read as you entered them. A stamp from **Add the exit** or **Add
  the entry** counts as entered next to its stay's other stamp.
- A second record of a crossing is ignored, unless that day's stamps show that you crossed back. It
  also counts if the day wouldn't otherwise begin in the country that its first record leaves, or
  end in the one that its last enters.

### Counting days against a limit

- Any part of a day is a day present, so the day that you cross counts for both countries. A day
  absent is a whole day away.
- A rolling period ends on the day that's counted. Months and years go by the calendar, as an age
  does: a year from 10 March ends on 9 March, and one from 29 February ends on 28 February.
- Residence begins on a day that you're there, and includes the absences that your limit allows. A
  longer one takes it back to nothing.
- An absence only breaks residence if your stamps or plans have you there before it, on or after
  Count from. The break is certain if you were certainly there and certainly away, and possible if
  you may have been each. A trip that begins your residence isn't blamed for the absence after it.
- Looking back, the page searches the last year, from each Count from, and from 31 days before your
  first stamp. If that stamp is an exit, a limit on your days there in each calendar year is
  searched from the end of the year before, unless it has a Count from. A document that counts and
  is older than that exit takes its place in both, and Days by year begins with its year.
- If a limit has no Count from, and the first day that it may have been exceeded is before your
  first stamp, that day only shows where the search began. So a certain excess is said to be "on or
  before" its first certain day, even if the two days are the same.

### Documents, and going straight

A *pair* is a stay with no exit, and a stay with no entry that ends at the next crossing.

- A document says that you were in a country on each of its days, which can't be after today. Saying
  what it is is optional.
- Each of those days belongs to the stay in that country that your stamps alone allow on it. If they
  allow several, that day tells nothing.
- A stay with no exit is then certain from its entry through that day, and one with no entry from
  that day through its exit. That takes you not to have left in between.
- In a pair, the first stay can't end after the second's first certain day, and the second can't
  begin before the first's last certain day.
- A document is set aside whole if your stamps can't have you there on one of its days. Of the rest,
  two are both set aside if one has you in a pair's first stay later than the other has you in its
  second. One that's set aside changes no count, and is listed with its warning under Missing
  stamps. Its mark is amber, on a lane of its own if you have no stay in that country.
- A document is no stamp. Its stay still lacks one, and it has no say in the order of your crossings
  or in where you are after today.
- If you went straight from a pair's first stay to its second, every day from the one stamp through
  the other is certain for a limit that has both countries. That changes no other count.
- That answer only counts while those two crossings make a pair with those countries, and it counts
  again if they come to. It outlasts a corrected date, or a fuller record of either crossing. It
  goes if you delete the record that it was given for.

### Trips

- After today, you're in the country that's chosen under Between trips, apart from your trips. The
  page looks five years ahead.
- A trip exceeds a limit on a day that's over, if that's one of its own counted days or it has
  raised that day's count. So it's blamed for a later trip that it pushes over. It's only blamed for
  today and later days, and only fits if it does at the highest count.
- A trip's days before today add nothing to a count, and a trip that has ended only says that. It
  can still be offered a start, which moves it to the days to come.
- A trip's day is *unrecorded* if it's before today, and your crossings can't have you in that
  trip's country. A day that a missing stamp makes possible isn't unrecorded. No trip is said to fit
  while any trip has such a day, whether that one has ended or is under way. No trip is offered a
  start while another has one.
- Two trips overlap when each begins before the other's last day, whatever their countries. So one
  may begin on the day that another ends, and a trip that ended before today overlaps nothing. A
  trip that overlaps another is never said to fit, though you can still save it there.
- The warnings of a trip that hasn't ended come in this order. The first three kinds show even when
  there are no limits. Other trips go by their first days, and in a tie as you entered them.
  1. An amber line names its own first unrecorded day.
  2. An amber line names the first unrecorded day of each other trip that has one.
  3. A line names each trip that it overlaps.
  4. A line names each limit that it may exceed, with the first day that it may.
- The earliest start is the first on which the trip fits every limit and overlaps no other trip.
  It's only shown once you have a limit.
- A *short stop* is a whole run of seven days or fewer that your plans have you in the Between trips
  country, and that includes the first or last day of a trip elsewhere. It's that trip's stop, so a
  trip to the Between trips country has none. A run that begins today or tomorrow isn't one if your
  crossings can have you there today.
- After "This trip fits your limits", each of the trip's short stops has an amber line. An earliest
  start that the trip isn't already on has one for each that it would have. These lines only warn
  you, and have no say in which trips fit or which start is offered.

### Absences

- An absence is the time between two stays in the chosen country, or after the last one. Its days
  are the whole days away, through today if you haven't come back. The time before your first stay
  isn't one, and trips have no say.
- Where a stamp is missing, Left or Came back says so, and gives the days that it may have been on.
  Documents narrow those. Days away is then a range, and so are the line's three figures, as in
  "2–3 absences, 72–106 days away in all. The longest was 64 days."
- An absence is listed if it may have a whole day away. The lowest number of absences leaves out
  those that may have none.
- Until you say that you're still there, your latest entry may have been followed by an absence. So
  that's listed too, from 0 days, and Left says "if you left".
- Away from offers the countries in the order of your first stays. Until you choose, it's on your
  first limit's first country if you've stayed there, and otherwise on that of your latest stay. It
  goes back to that while the chosen country has no stay. A choice lasts until you reload, or go
  between the example and your own record.
- The line sums up the rows of all the table's pages. The table has no search, which would leave the
  line summing up rows that aren't there.

### Forms, saving and printing

- The trip form takes a first day before today only if it's unchanged, or if the trip is under way
  and you move it later.
- A country's whole name that's left in a limit's Countries counts as chosen. With any other text
  there, Save refuses.
- If another tab changes what you're editing, the form says so, and neither saves nor deletes.
- If the browser has no room for a change, an alert says so and nothing is called saved. The change
  stays on the open page, and goes in a backup.
- A printout has every row of Crossings, Days by year, Documents and the chosen country's Absences,
  whatever the screen shows.
- When you print, a date under Counts on that's half typed, or off the calendar, goes back to the
  pinned day.

## Known limits

### Stamps that are misread

- **A day whose order is in doubt is read as you entered it, and doesn't widen the counts.** If you
  really took another order, the truth can be outside the range, and a limit can be green when
  you're over.
  - You entered Switzerland and then Italy on 1 January, with no exits, and Argentina on 1 March.
    That's 1–60 days in Italy, but exactly 1 if you type Italy's stamp first.
  - With an entry on 1 January, an entry and an exit on 1 February, and an exit on 1 March, it sees
    two stays with every stamp, though you may have made three and lost two stamps.
- **A day's true order can be overruled, and the page doesn't say so.** You left Italy in January
  with no stamp, and on 1 June crossed from Switzerland to Italy and back. If your next stamp is an
  entry to Italy, the page swaps that day's two crossings, since fewer stamps are then missing. Your
  four months away are hidden, and residence reads as unbroken.
- **The page doesn't ask whether a second record is a repeat.** It goes by the rule above. If you
  enter the way out of a day trip twice, and have no later stamp, it leaves you abroad with a
  missing exit. Absences then has you away ever since, with no mark or range. **Add the exit**
  doesn't clear that, so delete the second record and enter the way back as a crossing.
- **An entry that's dated before its exit loses the stay.** That happens on a flight east over the
  date line. If you left New Zealand on 11 March and entered Chile on 10 March, your days in Chile
  from then on aren't counted, stamps are listed as missing, and you can't say that you're still
  there. Give both stamps one date.
- **A stay that has neither stamp counts for nothing, even with a document.** The document is set
  aside with its warning, but the counts still read as exact, a trip can be said to fit, and
  Absences leaves those days out.
- **A document can't show that you left and came back.** If both of those stamps are missing, and
  it's from after you came back, the days away are counted as certain days there, and Absences
  doesn't list them.

### The start of your record

- **Days before a first entry are certain days away.** If Count from is earlier than that, a limit
  on days absent can be exceeded, in red, on days when nothing says where you were.
- **A stay with no known start isn't searched further back.** After a first exit in June 2022, a
  limit of 365 days in any one year is never exceeded, though you may have been there for all 366 of
  2020.
- **A lost entry can put residence in doubt.** Each day before that stay's exit may have been a day
  there or a day away. So if they're the first since Count from, and there are enough of them, it
  says that residence may have been broken, until you add the entry.
- **A document from before your first stamp has more days searched.** So it can bring a higher peak
  or an earlier excess to light. It also lengthens a residence that has no Count from, which only a
  backup that was edited by hand can have.

### Trips that you plan

- **A fit can rest on time at home that you never planned.** Any gap between two trips counts as
  days in the Between trips country. A stop of more than seven days gets no line, though a fit can
  rest on it just as much.
- **The limits don't warn of a trip that you made but have no crossings for.** Its days are missing
  from their counts and margins, and Missing stamps doesn't list it. Only the trips' lines say so.
- **A trip that has ended asks for its crossings even once you've entered them.** Its line stays
  until you delete or move the trip, and so does any earliest start.

### Forms, tables and paper

- **Part of a name can be saved as another country.** The forms for a crossing, a document and a
  trip take the only match when you leave the field, so Switzerland's code "CHE" becomes Seychelles.
- **Sorted with the oldest first, Crossings lists each day's crossings backward.** No count changes.
- **A very long word cuts off notes on paper.** A link of 135 characters in a note, or a long file
  name in Documents, runs its table off the page, and other rows' notes are cut too. No date or
  count is lost.
- **A wide margin runs into its chart,** as "994–1,028 to spare" does, most of all on paper.
- **A very large record is slow.** With about 7,800 crossings, 1,200 missing stamps, 1,000 documents
  and 20 trips, Undo or a change to a trip has taken from half a second to five seconds.

## What's proved, in detail

The claims are in site/src/rules. They hold for every input, whenever the call returns, and take
Stet's own calendar as right.

Every count, absence and verdict rests on your stays as the page reads them from your stamps. That
reading can be wrong in four ways, and then nothing below promises that a figure is the true one:

- A stay or an absence has lost both of its stamps. A real stamp that's ignored as a repeat counts
  as lost.
- A day's crossings are read in an order that they didn't happen in. Entering the true order isn't
  always enough, since the page takes another if that leaves fewer stamps missing.
- A crossing was entered twice, and the rule above counts it twice.
- An entry is dated before the exit that led to it.

**Reading the stamps**

- A crossing is ignored just when the rule above calls it a repeat. No stamp is lost or made up
  (repeats.stet, route.stet). Ignoring one keeps the exit that a day begins with and the entry that
  it ends with, as you entered them, and where you said that you still are (repeats.stet).
- Adding a stay's missing stamp loses and changes no other crossing (route.stet). That it completes
  that stay is only tested.
- The crossings are put in date order, and no other order of a day's six or fewer leaves fewer
  stamps missing. If the whole record does as well as you entered it, that order is kept
  (route.stet).
- The stays cover exactly the days that those stamps make certain, and those that they make
  possible. Each entry without an exit, and each exit without an entry, is marked as such, and no
  other stay is in doubt (stays.stet).

**Counting**

- A window starts where the rule says, for days, months, years, leap days, calendar years and Count
  from (limits.stet).
- A limit's count is the number of its window's days that you were present, or absent. Each is
  counted once, however stays and trips overlap (meter.stet).
- The days of unbroken residence follow the rule above, at both ends of their range. It reaches the
  length that you need on the last day of a whole period from its start. If that start is in doubt,
  your true day is within the dates that are given (residence.stet).
- Today is the clock's day, or your latest stamp's if that's later. The page's calendar goes back at
  least a year, and to every stamp, Count from and document that counts. It goes on for five years,
  and to the end of every trip (dossier.stet).
- Every day of that calendar is searched. The first that may be over a limit, the first that
  certainly is, and the peak so far are exact (standing.stet). A limit's line about the past is
  green just when no day was found, and red just when one is certain (limit_words.stet).
- Residence is never said to be broken, by a limit's lines or by a trip, before a day that you may
  have been there on or after Count from, or certainly broken before one that you certainly were
  (standing.stet, fitting.stet). Your unbroken days only fall to nothing in an absence that's too
  long and follows such a day (residence.stet).

**The truth is in the range**

- Take any real journey, and lose any of its stamps. Apart from the four cases above, the true days
  present, days absent and unbroken residence are between the lowest and the highest, on past and
  future days (lost_stamps.stet, bounds.stet). That takes each day's crossings to be entered in the
  order that they happened. The days may come in any order, and the Between trips country needn't
  be sure.
- In the same way, a real excess or break on a day of the calendar is found possible, and only a
  real one is found certain. One from before the calendar isn't found.
- If no stamp is missing, even the order of a day's six or fewer crossings doesn't matter: none is
  taken for a repeat, and you're placed in just the countries that you were in (any_order.stet).
  That takes your latest entry to have its exit, or you to have said that you're still there.

**Documents, and going straight**

- Given the stays that your stamps make, each document counts or is set aside just as the rules
  above say, with the right warning and day. Those that count narrow the stays just as those rules
  say, and the others have no say (documents.stet).
- Going straight makes every day from the one stamp through the other certain for a limit that has
  both countries. It changes nothing for a limit that lacks either of them (narrowing.stet).
- True or not, documents and answers leave each day's range of days present, days absent and
  unbroken residence within the one that the stamps alone give. With neither, the stays are
  unchanged. Their order changes no stay and no warning (narrowing.stet).
- Apart from the four cases above, if all your documents and answers are true, no document is set
  aside, and the true counts are within the narrowed ranges (narrowing.stet).

**Absences**

- The absences from a country have every whole day that your stays have you away, from your first
  stay there through today, and no other. That holds for the certain days and for the possible ones,
  with documents and answers or without (absences.stet, stays.stet, narrowing.stet).
- No day is in two absences, none is split in two, and each may have a whole day (absences.stet).
- Days away is the number of whole days between Left and Came back, or through today. Its range is
  from their nearest dates to their furthest (absences.stet). That those are the dates on your
  stamps is only tested.
- The count, the sum and the longest of a list of absences are right, at both ends of their ranges
  (absences.stet). That the line shows those, for the table's rows, is only tested.
- The table is on a country that you've stayed in, if there is one (absences.stet). Which one is
  only tested.

**Trips**

- Two trips that haven't ended overlap just when they'd need you in two places: they share a night,
  or one falls on a day that the other takes up entirely (plan.stet).
- A trip gets a line in green just when all of these hold (verdict.stet):
  - You have a limit, and the trip exceeds none on any day of the calendar.
  - It hasn't ended, and overlaps no other trip.
  - No trip of yours has an unrecorded day. If one has, this trip's first line is amber.
- A trip's first unrecorded day is found, if it has one (unrecorded.stet).
- Every limit that a trip may exceed is found, and no other, soonest first and with the first day of
  each (verdict.stet). That its lines name those is only tested.
- When a trip is said to fit, the highest count has you in each trip's country on every one of that
  trip's days. When it's offered a start, that holds for all your other trips (verdict.stet).
- No trip is blamed for a day before today, and one that has ended is blamed for nothing
  (fitting.stet).
- The earliest start is the first from today that fits and overlaps nothing, with the whole trip
  inside the five years. None is given only if there's none, if you have no limit, or if another
  trip has an unrecorded day (verdict.stet, fitting.stet).
- A trip's short stops are found just as the rule says, each once and in order. So if your plans
  have you in the Between trips country on its first or last day, for up to a week between two whole
  days away after today, that stop is found (short_stops.stet). A trip that fits has one amber line
  for each, and so has a start (verdict.stet). That the lines name those stops, and that a start's
  are hidden once the trip is on it, is only tested.
- A trip that fits leaves the highest count within each limit, or no higher than it was without the
  trip. Days away before residence begins don't come into that (fitting_proofs.stet).
- Moving a trip keeps its length, and a plan never changes the past (plan.stet).

**The record, and what's drawn from it**

- Saving or deleting an entry adds no limit but the one that you enter, and loses none but the one
  that you edit or delete (dossier.stet). That takes no two entries to share an id, which is only
  tested. So are Undo, Redo and opening a backup, which replace the whole record, and that saving or
  deleting keeps your other crossings, documents and trips.
- The runs of days for the Between trips bars are just those that the plan may have you in that
  country (plan.stet). No step of a curve is below a count that it stands for (strip/curve.stet).

## What's only tested

No claim covers a view, so this includes all that the page passes to the rules above, and all that
it makes of their results.

- Which stamps, documents, limits, trips and days each rule is given. Generated records are put on
  the page, and its counts, remarks, verdict, earliest start and short stops are compared with a
  day-by-day model. Those records have every stamp, and windows of days. Others lack stamps and have
  documents and answers, and their totals of days present, their warnings and their absences are
  compared with a second model. The other kinds have examples.
- That the ranges in the line about absences are the lowest and highest that real dates could give.
  Small generated records have their missing stamps filled in, in every way.
- That your true first excess is within the dates that its line gives, when your first stamp is an
  exit. Generated records have you there for up to 500 days before it.
- That a saved limit has just the countries that its form showed, after generated runs of typing,
  keys and clicks in Countries.
- That choosing a country for Absences changes no count and nothing in your record.
- That the stays which are taken for a pair are those of two crossings in a row, and which pair an
  answer is about once its crossings have been corrected, repeated or deleted.
- The words and dates of every line, and the order of the warnings about other trips.
- That a tie on one day keeps your order when another day is reordered.
- That a stamp that you add to a stay completes it. It may not if it shows that you crossed back, so
  that a second record comes to count.
- How far the calendar goes back before your first stamp or document. No day before it is searched,
  so in a stay with no known start, a peak or an excess can miss a leap day or a longer month.
- Where things are drawn: the bars, curves, windows, marks and lines are read back as days and
  counts.
- The tables, dragging, pinching, the forms, undo, saving in two tabs or with the storage full, the
  files, what a printout shows, and keeping the example's limits out of your record.

Zooming with Ctrl and the wheel is only tested as arithmetic. The colors of countries, that "drag"
is drawn over today's line, and how a printout breaks into pages, aren't tested.

## What's checked as it runs

It isn't proved that no call panics. Where the prover can't show it, the page checks that a day is
on the calendar, that a trip's or a document's dates are in order and within 1900 to 2199, and that
no sum overflows. A check that fails blanks that part of the page, or ends that event, and gives no
count. A backup is checked as it's opened.

## For the next programmer

The code is in site/src, and the tests are beside it.

- rules/ has the plain functions, with their claims and proofs.
- state/ has the open record, and figures.stet there works out what the views share.
- strip/, records/ and forms/ have the views, and common_views.stet has the small ones that they
  share. A new table goes through records/record_table.stet, which prints it too.
- pages.tests and rules/helpers.tests have the tests' helpers. The spec functions and the tests'
  slow models stay apart from the code that they check, however alike they look.

### Stet's parts

The page uses the starter's look, data_table, gestures, undo, uploads, icons, and the dialog,
toasts, tabs, menus, tooltips, shortcuts and combobox widgets. It leaves extra/zoomable, which
enlarges a whole picture both ways, since the strip stretches only time and redraws its axis. It
leaves extra/panes, since each label has to stay in one row with its track. Absences leaves
data_table's toolbar, since its line has to agree with the rows and columns that show.
