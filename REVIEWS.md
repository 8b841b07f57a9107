# Reviews

## 2027-01-09, at 58f90b3

I found three small bugs, all in the page's controls, and no wrong outline, check or suggestion.

### What I tried

All of it was on the built page in Chromium, with real mouse and key events and emulated touch.

- About 1,100 random cams, against a separate model. Every verdict and suggestion agreed, and so did
  the readings, apart from two nearly straight hollows, over a meter in radius.
- The 885 of those that had a template, downloaded at cut widths from 0.01 to 10 mm. Every corner of
  every red line was half the width from the edge, to 0.002 mm. A roller that was lowered onto the
  printed lines rested within 0.06 mm of the graph on cams that run smoothly, and within 0.17 mm on
  the rest.
- Odd text in the fields, double presses, drags off the graph, damaged and hand-made links, a link
  during a question, two tabs, Back after a change in another tab, and full storage.
- Four cams of 72 dots at base 150 and width 10, a cam on six sheets, printing with a message on the
  screen, and windows from 360 to 1,400 pixels wide.

### Bugs, worst first

Each starts from the bird as it comes.

**1. Ctrl+Z can give a cam a size that it never had.**

- Input: type 30 for Base radius, and press Enter. Press Add cam, type 90 for Delay, and press Enter.
  Press Ctrl+Z twice, and then Cutting template.
- Right answer: README.md says "Ctrl+Z undoes a change", so the delay and then the new cam should go.
  If Ctrl+Z in a field is only for that field's text, both cams should stay at 30 mm.
- What it did: the second Ctrl+Z jumped to Base radius and put 22 there, which was cam 1's old size.
  Cam 2 was saved at 22 mm, and its sheet said "Base radius 22 mm". Cam 1 stayed at 30 mm.

**2. On a tablet or a phone, a press on "Only cranked forward" is lost after typing a size.**

- Input: in a window of 1024 × 768, type 18 for Base radius. Without pressing Enter, click or tap the
  middle of the "Only cranked forward" switch.
- Right answer: the base is 18 and the switch is on, as they are if Enter is pressed first, or in a
  window that's 1,400 pixels wide.
- What it did: the base became 18, the switch moved about 20 pixels down, and it stayed off. The same
  happened at widths of 1,100, 800 and 390. At 390, typing 30 does it too.

**3. A slider can leave a size showing, and on the template, that isn't saved.**

- Input: on a touch screen, type 40 for Base radius. Without pressing Enter, drag its slider from 22
  up to 60 and back to 22, and let go. Press Cutting template, and then reload.
- Right answer: 22 mm after the reload, since README.md says that the design is kept in the browser.
  A drag that ends at 30 is kept.
- What it did: the page and the sheet said 22 mm, and after the reload the base was 40 mm.

### For the owner to decide

README.md allows each of these. I tried them, and they could hurt a user.

- **A short lobe can be thinner than 4 mm.** Take roller 4, axle 3 and base 7, with dots of 0 mm at
  0°, 158° and 200°, 6.2 at 165°, 8.8 at 171°, 10 at 180°, 8.5 at 190° and 5.9 at 195°. It gets a
  template whose 10 mm lobe hangs on a neck of 2.4 mm, since it's under 20 mm round. It's warned of as
  jamming and too tight, but not as weak. That's the thinnest that a short search found.
- **The SVG doesn't say when the cut leaves wood in a hollow.** Take roller 4 and base 30, with dots
  of 0 mm at 0°, and 12 at 20° and 340°. A 10 mm cut leaves 0.15 mm, and another cam had 0.4 mm left.
  The dialog says to file it down, but someone who's only sent the file isn't told.
- **A link that's accepted in a new tab empties Undo in the old one.** Once the new tab is closed,
  the earlier design is gone. The question doesn't say that it can't be undone from the old tab.
- **Work can be lost in the ways under "Limits".** A size that was entered 3 seconds before Chromium
  was killed was gone, and so was a removed cam after a reload.

## 2027-01-09, a second look, at 9af61bf

I found two more bugs, both in the page's controls. One breaks "A level drag never changes a height."
The code is as it was for the review above, so its three bugs stand.

### What I tried

All of it was on the built page in Chromium, and where the review above didn't look.

- Drags and clicks on a page that's scrolled, and on dots at the window's edge, in windows from
  390 to 1,920 pixels wide.
- Keys in the dialogs, a link over an open template, Back during a link's question, and buttons that
  were disabled until a typed size took effect.
- About 1,700 random drags, keys, presses and typed numbers, by mouse and by emulated touch, with keys
  in the middle of drags. After each, the page showed just what was saved, and nothing panicked.
- 870 jagged cams that had a template, each at three cut widths up to 10 mm, measured at the middle of
  every side of the red line. All were half the width from the edge, to 0.001 mm. Where the dialog
  didn't say that wood is left in a hollow, the most that was left was 0.09 mm.
- Printing to A4 and Letter in dark mode, in forced colors, from a phone and from a scrolled dialog.
  Every sheet was at true size, in black on white.
- Four cams of 72 dots left turning for three minutes. The page's memory stayed at about 4 MB.

### Bugs, worst first

Each starts from the bird as it comes.

**1. On a page that's scrolled down, a level drag changes a dot's height, and so can a click.**

- Input: in a window of 1280 × 720, drag the first peck's top dot sideways from 55° to 30°. Scroll to
  the bottom of the page, where the warnings are. The whole graph is still in view. Drag the dot back
  to 55°, without moving the mouse up or down by a single pixel.
- Right answer: the dot is at 12 mm, and the bird runs smoothly again, as it does if the page isn't
  scrolled. README.md says "A level drag never changes a height." Its proof measures the pointer on
  the graph, so it still holds, but the rule that a user relies on doesn't.
- What it did: the graph slid 58 pixels down under the pointer, and the dot was saved at 19.5 mm. The
  verdict was "It won't run smoothly", with a suggestion of 39 mm. The dot went to 15.5 mm at
  1366 × 650 and at 1440 × 790, and to 17.5 mm by touch at 820 × 1100.
- With a click: at 1280 × 720, enter 12 for Base radius, and scroll to the bottom. Type 30 there, and
  without pressing Enter, click the same dot, with the mouse slipping one pixel sideways. The dot
  went from 12 to 16.5 mm.
- With no warnings: scroll until a peck's top dot is half out of the window, at its top or bottom,
  and click it in the same way or drag it sideways. The page scrolled 6 pixels, and the height
  changed by 0.5 to 1 mm. I saw that with a mouse at 1366 × 500, and by touch at 390 × 800.

**2. Ctrl+Z in the template's dialog takes the cut's width back, and the next file is cut without it.**

- Input: lower a dot, and press Cutting template. Type 0.2 for Cut width, press Enter, and click
  Download SVG. With the focus still on that button, press Ctrl+Z. Click Download SVG again.
- Right answer: the width stays at 0.2, since the ticket says "Undo and the toys leave it alone", and
  README.md gives Ctrl+Z as Undo. Either the dot goes back or nothing happens.
- What it did: the dot stayed, and the focus jumped to Cut width, which showed 0. The note under it
  still said "The red lines allow for a cut 0.2 mm wide." The second file had a 6 mm hole, where the
  first had 5.8, and the browser kept 0 as the width. It's like bug 1 of the review above, but here
  the focus isn't in a field.

### For the owner to decide

- **A dragged pause doesn't snap to its neighbor's height, though a dot does.** Take dots of 7.3 mm at
  0° and 120°, 20 at 60°, and 0 at 200° and 300°. Drag the pause up to exactly 7.3 mm. It lands at
  7.5, so what looks like one long pause has a step of 0.2 mm.
- **Escape doesn't end a slider's drag, as it does a dot's.** The size goes back, but if the mouse
  moves at all before it's let go, the dragged size returns and is saved.
- **The dialog doesn't say to print upright.** On A4 in landscape, each sheet runs over two pages,
  and its frame is cut across.
