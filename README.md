# Cabins Through the Station

This web page helps a planner choose how fast cable car cabins move through a station. Cabins let go
of the cable, creep round a U-shaped platform and speed up to grip the cable again. Slowing them
gives people longer to board, but bunches them together. You draw the speed track once, and the page
runs a stream of cabins along it. It reports the tightest gap, the boarding time and the most cabins
an hour.

It's for exploring, and isn't a safety assessment. It has no server, and is written in Stet, whose
pages are experimental. It has only been tried in Chromium.

## Start it, and mend a puzzle

Run `stet run --watch` in this folder, and open http://127.0.0.1:8080.

1. Open **Examples**, and choose **Puzzle: the pinched bend**. The results say "1 problem to mend",
   because a cabin and the next overlap by 0.07 m in the bend.
2. Press **Show me**. The preview pauses on those two cabins, whose inner corners have met.
3. On the speed track, press the pill in the middle of the bend, which is "Points 2 and 3". Change
   its speed from 0.35 to 0.48 in the field that appears, and press Enter.

The cabins now spread out in the bend, which costs some boarding time, and every check passes.

|                     | Before | After  |
|---------------------|--------|--------|
| Tightest gap        | Crash  | 0.70 m |
| Boarding time       | 39.8 s | 28.9 s |
| Most cabins an hour | 352    | 480    |

For a design of your own, drag a point, or press on the curve to add one. A pill moves a whole level
stretch, and the squares at the ends set the cable's speed. The handles under the curve place the
doors and the platform. Examples has a second puzzle, and **How it works** explains each figure.

## The rules

### The station and its cabins

- The rail is 30 to 80 m long, in whole meters. The bend is in its middle, and has a radius of 2.0
  to 6.0 m, so a wider bend has shorter straights.
- The rail grows or shrinks at its outer ends, so every handle keeps its distance from the bend's
  middle. It stops, with a notice, at the shortest length that fits them all.
- A cabin is a rectangle that points along the rail, and doesn't swing. The platform's edge is as
  near as its outer corners allow in the bend, all the way along.
- "My own" cabin starts from the one that you had. It has 2 to 35 whole seats, and is 1.20 to 4.00 m
  long and 1.20 to 3.50 m wide. Its doorway is 0.60 to 2.50 m, and at least 0.20 m less than its
  length. Sizes are in whole centimeters, and what you type is rounded to those. Any other figure
  that isn't allowed goes to the nearest that is, with a notice, and changes no other.
- A track starts and ends at the cable's speed, never stops, and has its points in order. Between
  two points a cabin's acceleration is steady, which is why the chart's lines are curved.
- Doors start each movement at a place, and take a set time. If they're told to close while they're
  opening, they turn back. The doorway and the platform are both measured along the rail.

### The stream

- Cabins are due one interval apart, which is from 2.0 to 60.0 s. They leave in the order they
  arrived, and none is lost or doubled.
- Every fifth cabin lets go late by the time in "Late by", and is tagged in the plan. That's 0.0 to
  10.0 s, in tenths, and the only results that it changes are the gap and the most cabins an hour.
- If a cabin is later than a whole interval, any that's due meanwhile is held, and lets go with it.
  That's a crash, and the page says why.

### The results

A design has six checks to pass. The limits in the last three are rules of thumb.

- **The gap** must be at least what you say that you need. It's measured between the bodies of
  neighbors, meaning a cabin and the next, and between cabins that pass in opposite directions, even
  out of the preview's sight. In a pile-up, others can overlap by more than is reported.
- **The boarding time** must be at least what you say that you need. It counts only while the doors
  are fully open, with the whole doorway beside the platform.
- **The doors** must be shut whenever the doorway is away from the platform.
- **The pace** must be at most 0.50 m/s from when the doors start to open until they're shut, beside
  the platform or not, and even if nobody boards.
- **Changes of speed** must be at most 1.5 m/s².
- **The bend** must pull sideways by at most 1.5 m/s². The pull is the top speed squared, over the
  radius, while the cabin's middle is in the bend, ends included.

**The most cabins an hour** comes from the shortest interval, in tenths of a second, that can be run
and keeps your gap. So it's at most 1,800. The other checks don't lower it, but while any of them
fails, it says that it only counts the gap. If no interval keeps the gap, it's 0, and the page says
why. That's marked as bad, but isn't counted as another problem.

The rules count whole millimeters and milliseconds, which has three effects:

- The gap is measured to the nearest millimeter, at marks 5 cm apart. A design that only just passes
  can be 1 mm short between two of them, and the plan then marks those cabins for that moment.
- Results are rounded toward caution. A gap that's exactly 0.72 m on paper can show as 0.71 m, and
  one that's exactly on your limit may fail.
- Each leg of the track is rounded up to a whole millisecond. With very many points, boarding can
  read about a tenth of a second long.

### Editing and watching

- Where a press could mean several handles, it takes the one whose middle is nearest, by finger or
  by mouse. A tie goes to the one nearer the entrance.
- The arrow keys move a selected handle, and Enter goes to its number fields. Escape puts back a
  drag, and every change can be undone.
- The page opens as the ninth cabin is due, or as much later as it takes for a cabin to have left.
  After that, an edit or an example leaves the clock alone, and redraws the stream as if it had
  always followed the new design.
- "Show me" pauses on the tightest pair, the timetable on a moment of the journey, and the preview's
  slider anywhere within one interval.
- Cabins that would crash are drawn overlapping, in red, and carry on. The passengers only
  illustrate the boarding time, and the benches only the number of seats.
- Each cabin has a mark on the curve, but numbers that would touch each other or a handle are left
  out.
- In "The last 90 seconds", each line, thick or thin, is always within 0.1 m of its cabin.

### Saving and sharing

- Your design is saved in the browser, and every tab follows it. A tab that shows a link does too,
  and the link then goes from its address.
- A copied link holds the whole design. Opening one only replaces your saved design once you change
  it.
- When you open an example or a link, your saved design is kept at the foot of Examples, unless it's
  an unchanged example or is there already. Kept designs can't be renamed or removed.
- A link or a saved design that breaks a limit is refused. One that gives no rail has 44 m, and one
  that gives no "Late by" has 0.0 s.
- If the saved design or the list of kept ones can't be read, the page says so. It leaves the design
  untouched until your next change, and the list until another design is kept.
- If storage is too full to keep your design, nothing from an example or a link is saved over it.
  They still open and can be changed, but an error says that the screen isn't saved, and a reload
  brings yours back. Until that reload, Examples lists yours, and any that you've since made and
  replaced. You can go back to yours, and changes to it are saved, but Undo and Redo aren't, since
  they could bring back an example. Once there's room, your next change, or "Try again", keeps yours
  and saves the new one.

## What is proved, and what is only tested

A proof covers every design, while a test only covers those that it tries. The proofs say nothing
about a call that panics, but it's proved that making a design's report can only panic if a gap
isn't a finite number.

**The order of the cabins.** It's proved that no cabin rolls back, and that the preview's list for
any moment has each cabin that's in sight exactly once, in order, with none past the one before it.
It's proved that a cabin is counted as inside just while it's on the rail, and that every cabin
leaves in its turn and never comes back. The clock, and where it starts, are only tested.

**Late cabins.** It's proved that every fifth cabin is late by just what you ask, and that any other
is on time unless it's held. It's only tested that being a whole interval late is reported as a
crash, and that lateness neither improves a result nor changes any but its two.

**The motion.** It's proved that from each point to the next, a cabin takes as long as a steady
change of speed would, rounded up, and is never 8 mm from where that would put it. The chart's curve
and the lines of "The last 90 seconds" are only tested.

**Boarding and the doors.** It's proved that the reported time counts just the milliseconds that its
rule allows. It's proved that the doors' check fails if they're ever ajar away from the platform,
and only fails if they're away from it as they start to open or finish closing.

**The pace, changes of speed and the bend.** It's proved that each passes just when the track keeps
to its limit. So when every check passes, no door is ever ajar where the track is too fast, or out
on the cable. The proof rounds the bend's ends outward to the millimeter, and it's only tested that
this is the bend that's drawn.

**The gap.** The distance between two bodies rests on trigonometry, so it's only tested, against
formulas and a search along both outlines. Every proof about gaps relies on it. These are proved:

- The reported gap is one that two neighbors really have, or else that of cabins that pass. No
  neighbors are tighter whenever either of them is at a mark, and the check goes by that figure.
- The plan marks a cabin just when it's too close to a neighbor or, where cabins that pass are too
  close, to any other. Its ruler is on the tightest pair of neighbors.
- The interval behind the most cabins an hour keeps the gap at every mark and in passing. A tenth of
  a second less is too tight, or can't be run.
- The most cabins an hour is 0 just when every interval is too tight. That leaves out an interval
  between two tenths, which only a hand-made link can give.

Between the marks the gap is only tested, to within 5 mm of measuring every millisecond. It's also
only tested that no other cabins come nearer unless there's a crash, that the intervals that keep
the gap are just those from the shortest up, and that "Show me" and the chart's gap line go to the
tightest pair.

**Editing.** It's proved that every track that the page makes or edits keeps a track's rules. One
from a link or from storage is checked as it's read. It's proved that setting a handle's place or
speed changes no other part of the design, and that a figure of your cabin goes to the nearest
allowed amount and changes no other. It's proved that the rail gets the length that you ask for or
else the shortest that fits, that this keeps every speed, setting and distance from the middle, and
that changing back gives exactly the design that you had.

**Presses.** It's proved that of the handles' middles, the nearest to a press is chosen, with ties
as above. Measuring those middles, and then selecting and dragging, are only tested, on screens from
320 to 1600 px wide.

**Saving.** It's proved that keeping a design leaves it on the list, unless it's an example, and
never drops another. The rest of saving, undo and links is only tested, by random steps in two tabs:
against a plain model, and while storage fills and empties. Tests also check that the examples, and
200 designs in the page's first format, give known results.

All else is only tested, including reading what you type, that a handle goes where it's sent,
passing the design on the screen to these rules, each stock cabin's dimensions, and what the page
draws and says.

## Working on it

    stet prove --thorough
    stet test --thorough --scripts    # needs node and Chromium, and takes several minutes
    stet release                      # writes the site to site/dist

The code is in site/src:

- rules/ has the rules and their claims, with no page in them. Read `track`, `motion`, `schedule`
  and `stream` first, then `models`, `bodies`, `survey` and `boarding`, and last `report`, which
  ties them to a design.
- editor.stet holds the design on the screen and its history, and playback.stet the clock.
  saving.stet decides when a design is saved, kept or held back, and links.stet reads the address.
- views/ draws the page.
- The page tests are beside the state, in a file for each subject, and share helpers.tests. The
  script in test/, at the project's top, makes the one drag that they can't.

The page uses Stet's look, icons, menus, dialog, toasts, tooltips, shortcuts, extra/undo and
extra/data_table. It leaves out three other parts:

- widgets/range_slider doesn't suit the doors and the platform, whose handles have to line up with
  the chart's axis, and share the points' selection, number fields and Escape.
- extra/zoomable isn't needed, since the whole station fits, and panning would take a phone's
  scrolling.
- extra/panes isn't needed, since the plan and the chart size themselves to the window, and stack on
  a phone.
