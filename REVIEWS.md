# Reviews

## 2027-01-09, at 58f90b3

I found three small bugs, all in the page's controls, and no wrong outline, check or suggestion.

### What I tried

All of it was on the built page in Chromium, with real mouse and key events and emulated touch.

- About 1,100 random cams, against a separate model. Every verdict and suggestion agreed, and so did
  the readings, apart from two nearly straight hollows, over a meter in radius.
- The 885 of those that had a template, downloaded at cut widths from 0.01 to 10 mm. Every corner of
  every red line was half the width from the edge, to 0.002 mm. A roller that was lowered onto the
  printed lines rested within 0.06 mm of the graph on cams that run smoothly, and within 0.17 mm on
  the rest.
- Odd text in the fields, double presses, drags off the graph, damaged and hand-made links, a link
  during a question, two tabs, Back after a change in another tab, and full storage.
- Four cams of 72 dots at base 150 and width 10, a cam on six sheets, printing with a message on the
  screen, and windows from 360 to 1,400 pixels wide.

### Bugs, worst first

Each starts from the bird as it comes.

**1. Ctrl+Z can give a cam a size that it never had.**

- Input: type 30 for Base radius, and press Enter. Press Add cam, type 90 for Delay, and press Enter.
  Press Ctrl+Z twice, and then Cutting template.
- Right answer: README.md says "Ctrl+Z undoes a change", so the delay and then the new cam should go.
  If Ctrl+Z in a field is only for that field's text, both cams should stay at 30 mm.
- What it did: the second Ctrl+Z jumped to Base radius and put 22 there, which was cam 1's old size.
  Cam 2 was saved at 22 mm, and its sheet said "Base radius 22 mm". Cam 1 stayed at 30 mm.

**2. On a tablet or a phone, a press on "Only cranked forward" is lost after typing a size.**

- Input: in a window of 1024 × 768, type 18 for Base radius. Without pressing Enter, click or tap the
  middle of the "Only cranked forward" switch.
- Right answer: the base is 18 and the switch is on, as they are if Enter is pressed first, or in a
  window that's 1,400 pixels wide.
- What it did: the base became 18, the switch moved about 20 pixels down, and it stayed off. The same
  happened at widths of 1,100, 800 and 390. At 390, typing 30 does it too.

**3. A slider can leave a size showing, and on the template, that isn't saved.**

- Input: on a touch screen, type 40 for Base radius. Without pressing Enter, drag its slider from 22
  up to 60 and back to 22, and let go. Press Cutting template, and then reload.
- Right answer: 22 mm after the reload, since README.md says that the design is kept in the browser.
  A drag that ends at 30 is kept.
- What it did: the page and the sheet said 22 mm, and after the reload the base was 40 mm.

### For the owner to decide

README.md allows each of these. I tried them, and they could hurt a user.

- **A short lobe can be thinner than 4 mm.** Take roller 4, axle 3 and base 7, with dots of 0 mm at
  0°, 158° and 200°, 6.2 at 165°, 8.8 at 171°, 10 at 180°, 8.5 at 190° and 5.9 at 195°. It gets a
  template whose 10 mm lobe hangs on a neck of 2.4 mm, since it's under 20 mm round. It's warned of as
  jamming and too tight, but not as weak. That's the thinnest that a short search found.
- **The SVG doesn't say when the cut leaves wood in a hollow.** Take roller 4 and base 30, with dots
  of 0 mm at 0°, and 12 at 20° and 340°. A 10 mm cut leaves 0.15 mm, and another cam had 0.4 mm left.
  The dialog says to file it down, but someone who's only sent the file isn't told.
- **A link that's accepted in a new tab empties Undo in the old one.** Once the new tab is closed,
  the earlier design is gone. The question doesn't say that it can't be undone from the old tab.
- **Work can be lost in the ways under "Limits".** A size that was entered 3 seconds before Chromium
  was killed was gone, and so was a removed cam after a reload.
