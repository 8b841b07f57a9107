# Wooden Cam Shaper

This page is for makers of hand-cranked wooden toys. You draw the rise and fall that you want, and it
gives you the cam, a shaped wheel, that produces it. It turns the cam under its roller, marks where it
would jam, finds the smallest size that works, and prints a template to cut.

It runs in the browser, with no server. It's written in Stet, whose pages are experimental. It has
only been tried in Chromium, and no cam from it has been cut in wood yet.

## From a motion to a template

Run `stet run --watch`, and open http://127.0.0.1:8080. The first visit shows a bird that pecks twice
and then pauses. This example makes its first peck deeper.

1. The dot at 55° is selected, and is 12 mm high. Type 20 for **Height**, and press Enter.
2. The page says "It won't run smoothly." The steepest slope is 40.6°, and the cam "Would jam at
   9°–39° and 71°–101°". Press that check to turn the crank to its worst place.
3. Press **Use 40 mm**. The base radius grows from 22 to 40 mm, the slope falls to 29.6°, and the page
   says "It runs smoothly."
4. Press **Cutting template**. It asks for plywood of at least 94 × 95 mm, a 6 mm hole and a 12 mm
   roller. **Print** gives one sheet at true size.
5. For a laser, type 0.2 for **Cut width**, and press **Download SVG**. You get cam-40mm.svg, which is
   110 × 112 mm, with a hole that's drawn 5.8 mm across.

You can also start from the rabbit, the boat or the hammer, and drag round the axle to crank by hand.
For another moving part, press **Add cam** and set its **Delay**. Glue the cams on with their 0° marks
in line.

## Limits

- The checks are about shape alone, and know nothing of friction, weight or speed.
- Rollers and axles are whole millimeters. For an inch size, enter the nearest, and drill the hole to
  fit the real dowel.
- A browser that's killed may lose the last minute's work, and a reload loses a number that's still
  being typed.
- Undo doesn't outlast a reload or a change in another tab, and **Remove cam** doesn't ask first.
- The second half of a double click on **Download SVG** is the next press, so after a refused width it
  gets a file.
- Sheets have to be printed upright.
- Escape doesn't end a slider's drag.
- A dragged pause doesn't snap to a neighbor's height.
- A typed delay as huge as 1e30 doesn't wrap truly.

## The checks

The roller is on a rod straight above the axle, and the cam turns clockwise. Each check is made at
every half degree. The brief gives no limits, so these are our own.

| Check | It passes if | If it fails |
|-|-|-|
| Slope | The cam's push leans no more than 30° from the rod, or the limit that you set. Falls count too, unless the toy is only cranked forward. | The template carries a warning. |
| Hollow | Its radius is at least twice the roller's. | The template carries a warning. |
| Peak | Its radius is at least 1 mm. Below zero, the outline would loop. | The cam can't be cut. |
| Axle | There's at least 4 mm of wood round the hole. | The cam can't be cut. |

Nor can it be cut if its outline crosses itself, or if a lobe is too thin. That's when two corners of
the printed outline are less than 4 mm apart in a straight line, though they're at least 20 mm apart
along it, either way round. So a lobe that's under 20 mm round may be thinner. A cam *works* if it can
be cut and has no warnings.

## What's proved

A proved rule holds for every design, and for each cam at any delay. A rule that's *only tested* has
been tried on examples, many of them generated. The proofs stop short in three places:

- **The geometry is only tested.** The proofs follow the curve as far as a cam's slope and *lift*,
  which is the roller's height above its lowest place, at each half degree. They take the formulas for
  the outline and the checks' readings as right, and assume that those don't panic.
- **The page is only tested.** That includes that each change goes to the selected cam, and that the
  page shows the answers that were proved.
- **The sheets and the SVG are only tested,** including that they show the outline and the hole that
  were checked.

**The motion closes exactly after one turn.** The curve ends at the very height and speed that it
starts with, and neither jumps at a dot. The cam's lift and slope close too.

**Pauses stay perfectly level.** Between two neighboring dots of one height, the lift is the very same
number, with no slope. From any dot to the next, the curve never goes above the higher or below the
lower. Its shape between them is only tested.

**The base radius is the cam's radius where the motion is lowest.** The roller rests on it at the
lowest dot, with no slope, and no lift is lower.

**With the 0° marks in line, every cam lifts its roller as the graph shows.** At crank angle A, the
graph and the lift both have the curve's height for A minus the delay. That the outline gives that
lift is only tested, to 0.01 mm at its corners. It's 720 straight lines, so in a tight hollow the
roller can ride a little high, by 0.17 mm in the worst case that's been found.

**A delay changes no reading,** and only moves it round the turn. That the suggestion stays the same
is only tested. Outlines are rounded to micrometers, so a lobe that's about that near its limit could
pass at one delay and fail at another.

**The verdict is true to the checks.** A check passes just when its reading is within the limit above.
The warnings are just the checks that fail, and the places to mark are just the angles where they do.
The verdict is "It runs smoothly." just when the cam works, and each cam's tab shows whether it has
warnings or can't be cut.

**The suggested size is the smallest whole-millimeter base radius that works,** so a cam of that size
can be cut. There's no suggestion only if no radius from 1 mm to the largest, 150 mm, works.

**There's a template just when every cam can be cut.** Otherwise, the cam that's named is the first
that can't. Each template has its own cam's outline, which lies inside the area that's split into
sheets.

**A self-crossing outline is never offered as a template.** Each is checked before it's offered, in
the whole micrometers that are printed, and only passes if no two edges share a point, other than
neighbors. That a good outline isn't refused is only tested.

**A cam whose lobe is too thin is never offered, or suggested.** The search finds such a pair of
corners just when there is one, and then the closest. Measuring the straight distance is only tested.

**Changing one cam never changes another,** except through the shared settings. That's proved for a
number that's typed or slid, and for adding or removing a cam. It's only tested for drags, keys, toys
and Undo.

**A level drag never changes a height.** That's whenever the drag is told that the pointer is within
0.25 mm, up or down at the graph's scale, of where it was pressed. What it's told is only tested, and
so is the rule that a click which slips under 3 pixels moves nothing.

**The red lines allow for the width of the cut.** A hole's diameter is the axle's less the whole
width, and it has to be drilled just when the cut is as wide as the axle or wider. A red outline never
crosses itself, since each is checked as it's made, and loses corners until it passes. At width 0, it
has the template's very corners. The places that are worked out for the cams keep their red outlines
at least 5 mm apart. That an outline lies half the width outside its cam, measured square to the edge,
is only tested, to 0.003 mm.

**A width that's refused gets no file.** Download SVG first finishes any typing, and gives no file if
it's told that the width was refused. Which text is refused, that the typing is still there for the
press to find, and that the next press gives a file for the width in force, are only tested.

## What's only tested

### The graph and the controls

- Drag a dot to move it, or press anywhere to add one. Two level dots make a pause, which can be
  dragged whole. Heights go up to 30 mm, and dots are at least 5° apart.
- A dot or a pause moves as far as the pointer does on the screen, and stays under it. A dragged
  height snaps to a half millimeter or a neighbor's height. Escape cancels the drag.
- The page doesn't scroll while a dot or a pause is held. If warnings go from the foot of a scrolled
  page, their room stays empty until you scroll up.
- The arrow keys move a dot, in larger steps with Shift. Delete removes it, and Enter goes to its
  fields and buttons.
- A typed number takes effect on Enter, or on leaving its field. If it isn't a number, the page says
  so, and the field goes back to the number in force.
- A press straight after typing reaches what you aimed at. On a button or the switch, the number takes
  effect as you let go. On the graph, you get the dot or the pause that you saw there, and if the
  number moves that, it's dragged from its new place.
- The verdict gives the first reason that a cam can't be cut, out of the peak, the axle, a crossing
  and a thin lobe. For a thin lobe, the turning cam has a ringed mark across the closest pair of
  corners.

### Several cams

- A design has one to four cams, numbered along the axle. Each has its own figure, motion, roller,
  base radius and delay. They share the axle, the slope limit and "Only cranked forward".
- The graph, the checks, the suggestion and the sizes are the selected cam's. Each other curve on the
  graph has its number at its highest point.
- The picture shows the toy from the side, with every figure, and under that the selected cam face on.
  In the side view, only the lifts are to scale.
- **Add cam** puts a copy of the selected cam last, and selects it. **Remove cam** takes the selected
  one away, unless it's alone, and selects the one that takes its number, or else the last.
- The delay is a whole number of degrees from 0 to 359, and a typed one wraps round.
- Every angle that's shown or typed is the crank's, so the first dot stands at the delay. The others
  can go past either end of the graph, and come in at the other. A typed angle wraps round too, and
  one that's out of a dot's reach puts it at the limit that's nearer round the turn. With no delay,
  the first dot is at both ends and nothing can pass it, so a typed angle is just held between the
  dot's neighbors.

### Saving, links and Undo

- The browser keeps one design for all its tabs, and **Copy link** puts it in a link. A save or a link
  that's in the older, one-cam form opens as one cam with no delay.
- Once you've let go and finished typing, the design that's shown is the one that's saved, even if a
  slider is back where it began.
- A link replaces the whole design, even the delay, and so does a toy if there's one cam. With
  several, a toy replaces only the selected cam's figure, motion, roller and base radius. Each asks
  first if you've changed what it would replace.
- If the saved design can't be read, the page shows the bird and says why, at each visit. What's saved
  stays untouched until you change something, so a link asks first then too.
- Undo and Redo only bring back a design that you had. They select the cam that they alter or bring
  back, or the first such for a link. For a shared setting, they leave the selection alone. Selecting
  isn't a step, and isn't saved.
- Ctrl+Z does just what the Undo button does, and Ctrl+Shift+Z or Ctrl+Y what Redo does, wherever the
  focus is. On a Mac, ⌘ serves for Ctrl. There are two exceptions:
  - In a field whose typing hasn't taken effect yet, they affect only that typing. Ctrl+Z takes all of
    it back, and Redo straight afterward brings it back. A second Ctrl+Z goes on to the design.
  - Otherwise, while a dialog or a question is open, they change nothing.

### The sheets and the SVG

- A template shows its cam as it stands with the crank at 0°, and has a 0° mark straight above the
  hole. With several cams, it has the cam's number too. Both are within 4 mm of the hole, so they're
  on the wood of every cam.
- Each cam starts a new sheet, headed like "Cam 2 of 3", or "Cam template" if it's alone. A large cam
  is spread over several sheets of A4 or Letter.
- One SVG holds all the cams in a row. Red is cut and blue is engraved. The mark and the number are
  blue lines, and so is an arrow beside the hole, which shows the way that the cam turns.
- The SVG's description, which isn't drawn, says what the colors mean. It has each sheet's finished
  sizes and delay, any "Never crank it backward.", and every warning that the sheet gives, and no
  other.

### The width of the cut

- **Cut width** is from 0 to 10 mm, and starts at 0. A typed number is rounded to hundredths, with a
  half going up, and held in that range. Closing the dialog also makes it take effect.
- The red lines show the middle of the cut. With a width above 0, the dialog and the description say
  what width is allowed for. The width never changes the sheets, the checks, the suggestion, or the
  places of the marks, arrows and numbers on the cams.
- A hole that has to be drilled is a blue circle at its true size, and the dialog and the description
  say to drill it by hand.
- Where a hollow is too tight for the cut, the red line turns at the last place that the cut fits, so
  it takes no wood from the cam. That leaves some wood in the hollow, and only the dialog says so.
- The width belongs to the machine. One serves all the cams, and the browser keeps it for all its
  tabs, apart from the design. Links don't carry it, and Undo, Redo and the toys leave it alone. If
  what's saved can't be read, it's 0.

## The code

    stet test              # runs the tests, many of them in Chromium
    stet test --scripts    # also tests page breaks, which takes Python 3
    stet prove             # proves the claims
    stet release           # writes the site to site/dist

It's all in site/src, in three layers.

- **The rules** have no vars or views. `stretch` and `motion` are the curve, `cam` is the geometry, and
  `checks`, `sizing` and `study` judge it. `polygon`, `necks`, `template`, `kit`, `blank` and `marks`
  make the templates, `paper` lays out the sheets, and `kerf`, `toolpath` and `svg_file` make the SVG.
  `design`, `drag`, `fields`, `keys`, `paths` and `wording` serve the page.
- **The state** is changed through `workshop`, which sits on `draft`, `history` and `saving`. `results`
  is what's worked out from it. `typing`, `shaping`, `replacing`, `sharing`, `crank` and `cutter` each
  have one job, and `scrolling` and `pressing` keep things still under the pointer. Read the top of
  typing.stet before you add an action.
- **The views** start from `app`, and are the rest of the files.

A subject's tests are in the .tests file of its name, and their shared helpers are in helpers.tests
and page_helpers.tests. app.tests runs the example above. Two models are kept apart from the code on
purpose: textbook.tests checks the readings and the suggestion, and a plain list in cam_tabs.tests
checks generated sessions. test/printing.py prints one cam and four to PDF on A4, Letter and A2, and
expects one true-size sheet on each page.

The page uses Stet's look, icons, dialog, tabs, toasts, tooltips, shortcuts and undo. It leaves out
extra/zoomable, since a drag on the toy turns its crank, a drag on the graph moves a dot, and the
template is meant to be read on paper. It also leaves out the shortcuts' Listener, which gives Ctrl+Z
in a field to the browser.

A drag works out only the selected cam again, unless it's on a shared setting. In Chromium, a move of
a dot takes about 5 ms with one cam, and 6 ms with four. The red lines are only worked out for a
download, and take about a tenth of a second for four of the largest cams.
