# Days Here and Away

Years of border crossings on a zoomable strip, with a running count for each limit that you enter:
days present, days absent or unbroken residence. It runs in the browser with no server, and keeps
your record there. It's written in Stet, whose pages are experimental, and has only been tried in
Chromium. It knows no law, so ask your adviser whether days are counted this way in your case.

    stet run --watch    # serves the page
    stet test           # runs the tests, some of them in Chromium
    stet prove          # proves the claims
    stet release        # writes the site to site/dist

## Using it

The page opens on a made-up example, which is never saved. **Go to my own record** starts empty.

1. **Add a crossing** for each stamp, or pair of stamps. Dates can come in any order. An entry with
   no exit, or an exit with no entry, is hatched on the strip and listed under Missing stamps.
2. **Add a limit,** for one country or several. It can be over a rolling period, each calendar year
   or in total. Move the pointer along the strip to slide its window, and click to pin a day.
3. **Plan a trip,** and drag it or either of its ends. The page shows the first day that it would
   exceed each limit, any trips that it overlaps, and the earliest start that fits. The arrow keys
   move it too, and Escape gives up a drag. To plan a side trip, split the longer trip around it:
   Argentina until 15 April, Uruguay from 15 to 17 April, and Argentina again from 17 April.

Drag the strip to pan, and pinch or Ctrl-scroll to zoom. Ctrl+Z undoes a change. **Export** gives a
backup, a spreadsheet of stays or a printout.

## The rules that it keeps

The brief asks that counts are exact calendar days, that no day counts twice for a country, that a
missing stamp gives the lowest and highest counts, and that only your limits apply. Where it's
silent, the page does this:

- Any part of a day is a day present, so the day that you cross counts for both countries. A day
  absent is a whole day away.
- A rolling period ends on the day that's counted. Months and years go by the calendar.
- A missing exit may be on any day from the entry to the next crossing, and likewise a missing
  entry. Your latest entry lacks an exit until you say that you're still there.
- A stay that has neither stamp can't be known. Days between an exit and the next entry are in no
  country.
- One day's crossings are read in the order that leaves the fewest stamps missing. In a tie, or if
  there are more than six, they're read as you entered them. A second record of a crossing is
  ignored, unless you also crossed back that day.
- Residence begins on a day that you're there, and includes the absences that your limit allows. A
  longer one takes it back to nothing.
- After today, you're in the country that's chosen under Between trips, apart from your trips. The
  page looks five years ahead. A trip's days before today don't count.
- A trip exceeds a limit on a day that's over, if that's one of its own counted days or it has
  raised that day's count. So it answers for a later trip that it pushes over. It only fits if it
  does at the highest count.
- Two trips overlap when each begins before the other's last day, whatever their countries. So one
  may begin on the day that another ends. A trip that ended before today overlaps nothing.
- A trip that overlaps another is never said to fit, though you can still save it there. It has a
  warning for each trip that it overlaps, by their first days, and in a tie as you entered them.
  These come before the lines about limits, and show even when there are no limits.
- The earliest start is the first on which the trip fits every limit and overlaps no other trip.
  It's only shown once you have a limit.

## What's proved

The rules are in site/src/rules. These hold for every input, whenever the call returns:

- Given the crossings in order, the stays cover exactly the days that the stamps make certain, and
  those that they make possible (stays.stet).
- Given the day that its window starts on, a limit's count is the number of that window's days that
  you were present, or absent. Each is counted once, however stays and trips overlap (meter.stet).
- Wherever the missing stamps of those stays turn out to be, the days present or absent are between
  the lowest and the highest count (bounds.stet).
- The days of unbroken residence follow the rule above, at both bounds (residence.stet).
- The first day that's found over a limit is over, and no earlier day that was searched is. The
  same goes for the first day that a trip exceeds one (standing.stet, fitting.stet).
- Two trips that haven't ended overlap just when they'd need you in two places: they share a night,
  or one falls on a day that the other takes up entirely (plan.stet).
- Given your other trips, the earliest start fits the limits and overlaps none of them. No earlier
  start that was searched does both, and none is given only if none of them does. A trip that fits
  leaves the highest count within each limit, or no higher than it was without the trip
  (fitting.stet, fitting_proofs.stet).
- Given your other trips, a verdict has a line in green just when the trip overlaps none of them,
  you have limits, and none was found to be exceeded (verdict.stet).
- Moving a trip keeps its length, and a plan never changes the past (plan.stet).
- No change to a record adds a limit, apart from entering one or opening a backup (dossier.stet).

## What's only tested

- Putting the crossings in order, and spotting repeats. Generated journeys are shuffled, or lose a
  stamp, and are compared with the truth.
- Which day a window starts on, the day that residence is long enough, and which days are searched.
- Which other trips a trip is checked against, and the words and order of its warnings. Generated
  trips are put on the page, and what it says is compared with the rule.
- That the true unbroken residence is between its two bounds, which only has examples.
- All that the page says and draws, dragging, the forms, undo, saving in two tabs, the files, and
  keeping the example's limits out of your record.

Pinching and the wheel are only tested as arithmetic, and printing isn't tested.

## Stet's parts

It uses the starter's look, data_table, gestures, undo, uploads, icons, and the dialog, toasts, tabs,
menus, tooltips, shortcuts and combobox widgets. It leaves extra/zoomable, which enlarges a whole
picture both ways, since the strip stretches only time and redraws its axis. It leaves extra/panes,
since each label has to stay in one row with its track.
