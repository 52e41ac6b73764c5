# Reviews

## 2027-01-09, at 82efd3f

### What was tried

All of it was on the served page, in Chromium, unless it says otherwise.

- About 1,100 random designs, with up to 150 points, any rail, bend and cabin, and any lateness,
  against a separate model of the motion and the bodies. The gap, the boarding time and the most
  cabins agreed, but for bug 2. "Show me" always gave the reported gap, and the chart had as many
  cabins as the count.
- 2,500 lurching tracks at their shortest interval, measured every millisecond, in a test that isn't
  committed. None was more than 1 mm tighter than reported.
- Undo, Escape in a slider's drag, two tabs, Back and Forward across a link, 40 kept designs, an
  unreadable list of them, full storage, 14 odd or broken links, and odd typed numbers, with commas
  in English, German and French.
- The numbers under the curve at 390 px, with an 80 m rail and a 5 s interval. They can be read.
- The largest designs, of 159 points. An edit took up to 0.4 s, and a frame with 395 cabins 0.17 s.

### Bugs

**1. When storage is full, opening an example destroys your saved design.**

- Input: open Step-free, and set the interval to 21.0 s. Fill the site's localStorage, as anything
  else on the same site could, by growing another key until the browser refuses. Open Everyday from
  Examples, and reload.
- Right: the 21.0 s design is still there, as the saved one or a kept one. README.md says that "an
  example or a link never costs you your own design", and it was safely saved before.
- Seen: Examples lists "Your design 1" until the reload. After it, the page has Everyday, nothing is
  kept, and no key in storage has the 21.0 s design. The one warning is "Your changes couldn't be
  saved on this device", which doesn't say that earlier work is gone, and Everyday was in fact
  saved. Opening a link to Everyday at 12.0 s, and then changing "Late by", loses it too.

**2. In a pile-up, the reported overlap isn't the deepest.** This is minor, as it still says "Crash".

- Input: Everyday, with "My own" cabin 4.00 m long and 1.20 m wide, and an interval of 2.0 s.
- Right: 1.72 m, which is how far a cabin overlaps the next but one in the bend. The page itself
  gives that for the same two places, at an interval of 4.0 s. The ticket asks for "the tightest
  pair in this stream", and README.md said that no pair is tighter.
- Seen: "They overlap by 1.60 m in the bend". The model found eight more such designs, up to 0.17 m
  out, and all of them were already crashes.

### For the owner to decide

README.md names each of these.

- **A gap that's exactly on the limit can fail.** Take Everyday with just three points: 5 m and 14 m
  at 0.26 m/s, and 15 m at 1.5 m/s. The gap is 2.6 m - 2.1 m = 0.50 m on paper. The page gives 0.49
  m, fails it, and offers 356 cabins an hour in place of 360.
- **A cabin that's later than a whole interval holds up the next.** Take Everyday with no points, a
  4.0 s interval and 6.0 s of lateness. Cabin 6 goes with cabin 5, 2 s after it's due, and it's a
  crash.
- **Boarding can read a little long.** With 159 points at 0.45 m/s on 80 m, 1.0 s doors at 1 m and
  78 m, and a platform all the way, it's 170.2 s against 170.11 s on paper. README.md had said "a
  few hundredths".
