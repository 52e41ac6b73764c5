# Cabins Through the Station

A speed track editor for a cable car station. Cabins let go of the cable, creep round a U-shaped
platform and speed up to grip the cable again. Slowing them gives people longer to board, but
bunches them together. You draw the speed track once, and the page runs a stream of cabins along it.
It reports the tightest gap, the boarding time and the most cabins an hour.

It's a web page with no server, written in Stet. Stet's pages are experimental, and this one has
only been tried in Chromium. It's for exploring, and isn't a safety assessment.

    stet run --watch                  # serves it at http://127.0.0.1:8080
    stet prove --thorough
    stet test --thorough --scripts
    stet release                      # writes the site to site/dist

## Using it

- **Size the station.** The rail is 30 to 80 m long, in whole meters, and the bend's radius is 2.0
  to 6.0 m. The straights grow or shrink at their outer ends, so every handle keeps its distance
  from the bend's middle. The rail stops, with a notice, at the shortest length that fits them all.
- **Enter your cabin.** "My own" starts from the cabin that you had. It has 2 to 35 seats, and is
  1.20 to 4.00 m long and 1.20 to 3.50 m wide, to the centimeter. Its doorway is 0.60 to 2.50 m, and
  at least 0.20 m less than its length. A figure that isn't allowed stops at the nearest that is,
  with a notice, and changes no other.
- **Allow for a late cabin.** "Late by" is 0.0 to 10.0 s, in tenths. Every fifth cabin lets go that
  long after it's due, and is tagged in the plan. The others are due just as before. The gap and the
  most cabins an hour are for this stream, and no other result changes.
- **Cabins are held behind one that's later than a whole interval, and that's a crash.** They keep
  their order, so any that's due meanwhile lets go with the late one, and the page says why. The
  most cabins an hour never comes from such an interval.
- **Draw the track.** Drag a point, or press on the curve to add one. The pill on a level stretch
  moves all of it, and the squares at the ends set the cable's speed.
- **Place the doors and the platform** by the handles under the curve.
- **Take the handle that you press.** Where a press could mean several, it takes the one whose
  middle is nearest, by finger or by mouse. A tie goes to the one nearer the entrance.
- **Be exact.** A selected handle has number fields, which Enter goes to, and the arrow keys move
  it. Escape puts back a drag, and every change can be undone.
- **Watch.** The page opens as the ninth cabin is due, or as much later as it takes for a cabin to
  have left. "Show me" pauses on the tightest pair, and the timetable pauses on any other moment.
- **Look back.** In "The last 90 seconds", a line, thick or thin, is within 0.1 m of its cabin's
  place at every moment.
- **Start from an example.** Two of them are puzzles to mend.
- **Keep and share.** The design is saved in the browser, and is the same in every tab. A copied
  link holds the whole design. Opening one only replaces your saved design once you change it. If
  the saved design can't be read, the page says so, and leaves it untouched until your next change.
  A link or a saved design that breaks a limit is refused. One that doesn't give a rail has 44 m,
  and one that doesn't give "Late by" has 0.0 s.
- **A tab that shows a link follows a save in another tab.** It takes that design, and the link goes
  from its address.
- **Go back to an earlier design.** When you open an example or a link, your saved design is
  kept at the foot of the Examples menu. If that list can't be read, the page says so.
- **If the browser's storage is full,** and your design can't be kept, nothing from an example or a
  link is saved over it. They still open and can be changed, but an error says that the screen isn't
  saved, and a reload brings yours back. Once there's room, your next change, or "Try again", keeps
  yours and saves the new one.

## What it checks

- **The gap and the boarding time** are at least what you say that you need. Cabins that pass in
  opposite directions count toward the gap, even where they only pass out of the preview's sight.
- **The doors** are shut whenever the doorway is away from the platform.
- **The pace** is at most 0.50 m/s from when the doors start to open until they're shut, beside the
  platform or not, and even if nobody boards.
- **Changes of speed** are at most 1.5 m/s².
- **The bend** pulls sideways by at most 1.5 m/s². The pull is the top speed squared, over the
  radius, while the cabin's middle is in the bend, ends included.

The most cabins an hour comes from the shortest interval that can be run and keeps the gap that you
need, with your late cabins. No interval under 2.0 s can be run, so it stops at 1,800. The other
checks don't lower it, but while any of them fails, it says that it only counts the gap. If no
interval up to 60.0 s keeps the gap, it's 0, and the page says why. That's marked as bad, but isn't
another problem to count.

The gap's check has three limits:

- **A millimeter is close enough.** The gap is measured at marks 5 cm apart. A design that only just
  passes can be 1 mm short between two of them, and the plan then marks those cabins for that
  moment.
- **Rounding is toward caution.** A gap that's exactly 0.72 m on paper can show as 0.71 m, and one
  that's exactly on your limit may fail.
- **An overlap is that of a cabin and the next.** In a pile-up, a cabin can overlap one that's
  further on by more, and that figure isn't given.

Boarding may read about a tenth of a second long, since each leg of the track is rounded up to a
whole millisecond. It takes very many points to add that much.

## The rules that it keeps

**Cabins leave in the order they arrived, and none is lost or doubled.** It's proved, for every
track and any lateness, that a cabin never rolls back, and that the preview's list for any moment
has each cabin that's in sight exactly once, in order, with none past the one before it. It's proved
that a cabin is counted as inside just while it's on the rail, and as having left once it's at the
end. Those that have left are the first that arrived. As the clock runs on, every cabin leaves, and
none comes back. The clock itself is only tested, as is its starting after a cabin has left.

**Every fifth cabin is late, by just what you ask.** That's proved. So is that the others are on
time, unless "Late by" is more than the interval, when any that would pass the late one waits. At
0.0 s, it's proved that every cabin is on time. It's only tested that being a whole interval late is
reported as a crash. It's also only tested that lateness changes just the gap and the most cabins,
and never improves them.

**A cabin moves as you drew it.** It's proved that from each point to the next, it takes as long as
a steady change of speed would, rounded up to the millisecond, and is never 8 mm from where that
would put it. That the chart's curve shows those speeds is only tested, as is that the lines of
"The last 90 seconds" keep within 0.1 m.

**Boarding time counts only while the doors are fully open beside the platform.** It's proved of the
reported figure, with the design's own track, doors, platform and size of doorway. A millisecond
counts just when the doors have had their whole opening time, haven't started to close, and have the
whole doorway within the platform. It's also proved that the doors' check fails if they're ever ajar
away from the platform, and only fails if they're away from it as they start or finish moving.

**The pace and comfort checks go by the track.** It's proved that the pace passes just when the
track keeps to its limit from where the doors start to open to where they're shut, and comfort just
when every change of speed keeps to its limit. So when every check passes, it's proved that no door
is ever ajar where the track is above 0.50 m/s, or out on the cable.

**The bend's check goes by the track too.** It's proved that it passes just when the speed squared,
over the radius, is at most 1.5 m/s² at each millimeter of the bend, whose ends are rounded outward.
So when every check passes, the bend never pulls harder. That this is the bend that's drawn is only
tested, at every radius, on four lengths of rail.

**Gaps are measured between cabin bodies, including around the bend.** The gap between two bodies is
only tested, since it rests on trigonometry. It's compared with formulas for stock cabins and your
own, and with a search along both outlines. Every proof about gaps, here and below, relies on it.

The reported gap only covers neighbors, meaning a cabin and the next, and cabins that pass in
opposite directions. It's only tested that no others come nearer, and only where there's no crash.
In a pile-up, others can overlap by more than is reported. These are proved:

- The tightest gap is one that two neighbors really have at some moment, or else that of cabins that
  pass. No neighbors, late or not, are tighter whenever either of them is at a 5 cm mark. This uses
  the same times as the preview.
- The gap's check passes just when that figure is at least the gap that you need.
- The plan marks a cabin just when it's too close to the one ahead or the one behind, or, where
  cabins that pass are too close, to any other. Its ruler is on the tightest pair of neighbors.

Between the marks, the tightest gap is only tested. It's also measured at the bend's ends and where
a slow cabin changes speed, and is then refined. Tests find it within 5 mm of measuring every
millisecond. That "Show me" and the chart's gap line go to the tightest pair is only tested too.

**The most cabins an hour keeps the gap that you need.** It's proved that the interval behind this
figure can be run, and that with your late cabins it keeps the gap: between neighbors at every mark,
and between cabins that pass. It's also proved that a tenth of a second less is too tight, or is
under 2 s. It's only tested that every longer interval keeps the gap too, and that no shorter one
that can be run does.

**It's 0 just when no interval keeps the gap.** That's proved of the intervals from 2.0 s to 60.0 s,
in tenths: at each one, the gap's check fails, and two cabins really are too close. An interval
between two tenths, which only a hand-made link can give, is left out.

**Changing the rail's length never drops or squeezes anything.** It's proved that every point, door
movement and platform end keeps its distance from the middle, that every speed and setting stays,
and that changing back gives exactly the design that you had. It's proved that you get the length
that you asked for, or else the shortest that fits.

**One figure of your cabin never changes another.** That's proved, as is that it goes to the nearest
amount that's allowed. Reading what you type, and rounding it to the centimeter, are only tested.

**Earlier designs give the results that they did.** This is only tested, on the examples and on 200
designs in the earlier format, against totals that the earlier page gave.

**A track starts and ends at the cable's speed, never stops, and has its points in order.** That's
proved of every track that the page makes or edits. One from a link or from storage is checked as
it's read, and refused otherwise. It's also proved that setting a handle's place or speed changes no
other part of the design.

**An example or a link never costs you your own design.** Only the list of kept designs is proved:
keeping a design adds it, unless it's an example or is there already, and never drops another. It's
only tested that the page saves that list before it replaces yours, and holds back if it can't. The
tests take random steps in two tabs, while the browser's storage fills and empties.

**A press on a handle's middle takes that handle.** It's proved that of the handles' middles, the
nearest to a press is chosen, or in a tie the one nearer the entrance. Measuring where they are on
the screen, and then selecting and dragging that handle, are only tested, from 320 to 1600 px wide.

All else is only tested: that a handle goes where it's sent, passing the design on the screen to
these rules, each stock cabin's dimensions, what the page draws and says, dragging, undo, saving and
links. The last three are compared with a plain model, in two tabs. The proofs say nothing about a
call that panics, but it's proved that making a design's report can only panic if a gap isn't a
finite number.

## What the brief left open

- The bend is in the middle of the rail. A wider bend has shorter straights.
- A cabin is a rectangle that points along the rail, and doesn't swing. Between two points its
  acceleration is steady, which is why the lines on the chart are curved.
- Doors start each movement at a place, and take a set time. If they're told to close while they're
  opening, they turn back. The doorway and the platform are both measured along the rail.
- Cabins that would crash are drawn overlapping, in red, and carry on.
- The preview runs intervals from 2 s to 60 s.
- Only opening the page fills the station. After that, an edit or an example keeps the clock as it
  is.
- The limits of 0.5 m/s and 1.5 m/s² are rules of thumb.
- The rules count whole millimeters and milliseconds, and a gap is taken to the nearest millimeter.
  From there, the results are rounded toward caution.
- An edit redraws the stream as if it had always followed the new design.
- The preview's slider still covers one interval, though late cabins repeat every five.
- Where the numbers under the curve would touch each other or a handle, some are left out. Every
  cabin still has its mark there.
- Kept designs can't be renamed or removed.
- While there's no room to keep your design, Examples lists it until a reload, along with any that
  you've made since and then replaced. You can go back to yours, and changes to it are saved as
  usual. But Undo and Redo don't save over it, since they could bring back an example.
- A list of kept designs that can't be read stays as it is until another design is kept.
- A part of a seat goes to the nearest whole one, with a notice. A link's cabin has to be in whole
  centimeters, its rail in whole meters, and its "Late by" in tenths of a second.
- The platform's edge is as near as the cabin's outer corners allow in the bend, all the way along.
- The passengers only illustrate the boarding time, and the benches only the number of seats.

## The code

site/src/rules has the rules and their claims, with no page in them. Read `track`, `motion`,
`schedule` and `stream` first, then `models`, `bodies`, `survey`, `boarding` and `report`, which
ties them to a design. `picking` chooses the handle for a press, and `trail` the corners of a
cabin's line. site/src/editor.stet and playback.stet hold the state, and site/src/views draws it.
The page tests are in site/src.

It uses Stet's look, icons, menus, dialog, toasts, tooltips, shortcuts, extra/undo and
extra/data_table. These parts were left:

- widgets/range_slider, for the doors and the platform. Their handles have to line up with the
  chart's axis, and share the points' selection, number fields and Escape.
- extra/zoomable, since the whole station fits, and panning would take a phone's scrolling.
- extra/panes, since the plan and the chart size themselves to the window, and stack on a phone.
