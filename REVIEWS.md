# Reviews

## 2027-01-09, at 82efd3f

### What was tried

All of it was on the served page, in Chromium, unless it says otherwise.

- About 1,100 random designs, with up to 150 points, any rail, bend and cabin, and any lateness,
  against a separate model of the motion and the bodies. The gap, the boarding time and the most
  cabins agreed, but for bug 2. "Show me" always gave the reported gap, and the chart had as many
  cabins as the count.
- 2,500 lurching tracks at their shortest interval, measured every millisecond, in a test that isn't
  committed. None was more than 1 mm tighter than reported.
- Undo, Escape in a slider's drag, two tabs, Back and Forward across a link, 40 kept designs, an
  unreadable list of them, full storage, 14 odd or broken links, and odd typed numbers, with commas
  in English, German and French.
- The numbers under the curve at 390 px, with an 80 m rail and a 5 s interval. They can be read.
- The largest designs, of 159 points. An edit took up to 0.4 s, and a frame with 395 cabins 0.17 s.

### Bugs

**1. When storage is full, opening an example destroys your saved design.**

- Input: open Step-free, and set the interval to 21.0 s. Fill the site's localStorage, as anything
  else on the same site could, by growing another key until the browser refuses. Open Everyday from
  Examples, and reload.
- Right: the 21.0 s design is still there, as the saved one or a kept one. README.md says that "an
  example or a link never costs you your own design", and it was safely saved before.
- Seen: Examples lists "Your design 1" until the reload. After it, the page has Everyday, nothing is
  kept, and no key in storage has the 21.0 s design. The one warning is "Your changes couldn't be
  saved on this device", which doesn't say that earlier work is gone, and Everyday was in fact
  saved. Opening a link to Everyday at 12.0 s, and then changing "Late by", loses it too.

**2. In a pile-up, the reported overlap isn't the deepest.** This is minor, as it still says "Crash".

- Input: Everyday, with "My own" cabin 4.00 m long and 1.20 m wide, and an interval of 2.0 s.
- Right: 1.72 m, which is how far a cabin overlaps the next but one in the bend. The page itself
  gives that for the same two places, at an interval of 4.0 s. The ticket asks for "the tightest
  pair in this stream", and README.md said that no pair is tighter.
- Seen: "They overlap by 1.60 m in the bend". The model found eight more such designs, up to 0.17 m
  out, and all of them were already crashes.

### For the owner to decide

README.md names each of these.

- **A gap that's exactly on the limit can fail.** Take Everyday with just three points: 5 m and 14 m
  at 0.26 m/s, and 15 m at 1.5 m/s. The gap is 2.6 m - 2.1 m = 0.50 m on paper. The page gives 0.49
  m, fails it, and offers 356 cabins an hour in place of 360.
- **A cabin that's later than a whole interval holds up the next.** Take Everyday with no points, a
  4.0 s interval and 6.0 s of lateness. Cabin 6 goes with cabin 5, 2 s after it's due, and it's a
  crash.
- **Boarding can read a little long.** With 159 points at 0.45 m/s on 80 m, 1.0 s doors at 1 m and
  78 m, and a platform all the way, it's 170.2 s against 170.11 s on paper. README.md had said "a
  few hundredths".

## 2027-01-09, at 739800c

This one looked where the review above didn't. The code is the same, so its two bugs still stand.

### What was tried

All of it was on the released site, in Chromium, with the browser's own mouse, key and touch input.

- A phone of 390 px, by touch: tapping every handle of every example, dragging each kind of handle,
  and scrolling the page from a slider. That found bugs 1 and 2.
- 400 random designs against a separate model of the doors', pace, comfort and bend checks, the
  timetable and the trails. They agreed, but for bug 3.
- A drag that ends outside the chart, a right click in a drag, and Copy link or "Send one every…"
  with a number half typed.
- Blocked storage, a frozen tab, a tab that comes back from the browser's page cache, two links open
  at once, and the longest link, of about 8,000 characters.
- Two minutes at 8×, with 500 cabins and some of them held. The count added up, and memory was flat.

### Bugs

**1. On a phone, pressing the middle of a handle often takes its neighbor.**

- Input: at 390 px, open Rush hour. Put a finger on the middle of Point 2's circle, at 15.0 m, which
  is drawn whole and on top. Drag it up 20 px.
- Right: Point 2 gets faster. The page says "Drag any handle", and README.md says "Drag a point".
- Seen: Point 2 stays, and Point 3 goes from 0.49 to 0.99 m/s, which is saved. A tap on the middle
  selects another handle for six of this example's nine points and pills: Points 1, 2, 4 and 5, and
  both short pills. The pinched bend does it too. So does a mouse in a window of 1024 px, where
  dragging Rush hour's Point 1 changes Point 2's speed as well. At 1100 px it doesn't.

**2. On a phone, the two door handles can get stuck at the rail's end.**

- Input: at 390 px, on Everyday, drag "Doors close" to the right end, and then "Doors open" as far
  right as it goes. They're at 43.5 m and 44.0 m. Reload, so that there's no Undo, and drag them
  back to the left.
- Right: the doors can be placed again.
- Seen: nothing moves. Every touch on either handle takes "Doors close", which has no room to go
  either way. "Doors open" only answers in a blank strip 4 px wide, about 20 px to its left. The
  other ways out are a keyboard, or leaving the design for an example.

**3. On a long journey, "The last 90 seconds" puts a cabin meters from where it was.** This is minor,
and no result depends on it.

- Input: an 80 m rail, a 6 m/s cable, and two points at 0.10 m/s, at 12 m and 68 m. With doors at
  14 m and 60 m, a platform from 13 m to 66 m and a 40 s interval, every check passes.
- Right: 2.4 s after it lets go, a cabin's line is at 10 m, by the track's steady braking. The
  ticket has the plan and the last 90 seconds show the same stream.
- Seen: it's at 6 m. All of the braking is drawn as one straight line, which takes 4.7 s for 3.9 s.

### For the owner to decide

- **The gap can fail on cabins that the preview never shows passing.** README.md says that passing
  cabins count, but not that they may pass far out on the cable. Take Everyday with no points, a 60 s
  interval, a 2.0 m radius, a cabin 3.50 m wide and 1.00 m needed. The gap is 0.50 m and fails, and
  the most cabins is 0. But no cabin is ever red, the chart has no gap line in sight, and there's no
  "Show me".
- **A tab that shows a link drops it when another tab saves.** Open two links to compare them, and
  change one. The other tab takes that design with no notice, and loses the link from its address.
  A test asks for this, and your own design is kept.
