# Wooden Cam Shaper

Draw the rise and fall that you want from a hand-cranked toy, and get the cam that produces it. The
page turns the cam under its roller, marks where it would jam, finds the smallest size that works,
and prints a template to cut. Up to four cams can share the axle, each timed against the others. It
runs in the browser, with no server.

It's written in Stet, whose pages are experimental. It has only been tried in Chromium, and no cam
from it has been cut in wood yet.

    stet run --watch       # serves it at http://127.0.0.1:8080
    stet test              # runs the tests, many of them in Chromium
    stet test --scripts    # also tests page breaks, which takes Python 3
    stet prove             # proves the claims
    stet release           # writes the site to site/dist

## Limits

- Rollers and axles are whole millimeters. For an inch size, enter the nearest, and drill the hole
  to fit the real dowel.
- The largest base radius is 150 mm. A motion that needs more gets no suggestion.
- A browser that's killed may lose the last minute's work, and a reload loses a number that's still
  being typed.
- **Remove cam** doesn't ask first. Undo brings the cam back, but not after a reload.
- The second half of a double click on **Download SVG** is the next press. So if the first half's
  width is refused, the second gives a file for the width in force.
- Sheets have to be printed upright.
- Escape doesn't end a slider's drag.
- A dragged pause doesn't snap to a neighbor's height.
- A typed delay as huge as 1e30 doesn't wrap truly.

## Using it

1. Start from the bird, the rabbit, the boat or the hammer.
2. Drag the dots on the graph, or press anywhere to add one. Two level dots make a pause, which
   can be dragged whole. The arrow keys move a dot, in larger steps with Shift, and Delete removes
   it. Enter goes to its fields and buttons. Escape cancels a drag, and Ctrl+Z undoes a change.
   A dragged height snaps to a half millimeter or a neighbor's height, unless the drag is level.
3. Set the roller and the axle. If anything is marked, reshape it or take the suggested size.
   Press a check to turn the crank to its worst place, or drag round the axle to crank by hand.
4. For another moving part, press **Add cam**, and set its **Delay**.
5. Press **Cutting template** to print at true size, or to download an SVG. A large cam is spread
   over several sheets of A4 or Letter. For a laser or a router, type its **Cut width** first.

A template shows its cam as it stands with the crank at 0°, and has a 0° mark straight above the
hole. With several cams, it has the cam's number too. Both are within 4 mm of the hole, so they're on
the wood of every cam. Glue the cams on with their marks in line.

In the SVG, red is cut and blue is engraved. Its description, which isn't drawn, says so, and has
each printed sheet's sizes, delay and warnings, and any "Never crank it backward." The mark and the
number are blue lines, and so is an arrow beside the hole, which shows that the cam turns clockwise.

One design is kept in the browser, and **Copy link** puts it in a link. Once you've changed it, a toy
or a link asks before it takes its place. All of a browser's tabs share that design. Undo doesn't
outlast a reload or a change in another tab.

If the saved design can't be read, the page shows the bird and says why, at each visit. What's saved
stays untouched until you change something, so a link asks first then too.

## The controls

- **A dot or a pause moves as far as the pointer does on the screen, and stays under it.** The page
  doesn't scroll while one is held. If warnings go from the foot of a scrolled page, their room stays
  empty until you scroll up.
- **Ctrl+Z does just what the Undo button does, and Ctrl+Shift+Z or Ctrl+Y what Redo does,** wherever
  the focus is. On a Mac, ⌘ serves for Ctrl. There are two exceptions:
  - In a field whose typing hasn't taken effect yet, they affect only that typing. Ctrl+Z takes all of
    it back, and Redo straight afterward brings it back. A second Ctrl+Z goes on to the design.
  - Otherwise, while a dialog or a question is open, they change nothing.
- **A press straight after typing reaches what you aimed at.** On a button or the switch, the number
  takes effect as you let go. On the graph, you get the dot or the pause that you saw there. If the
  number moves that, it's dragged from its new place.
- **A slider's value is kept when you let go,** even if it's back where it began.

## Several cams

A design has one to four cams, numbered along the axle. Each has its own figure, motion, roller, base
radius and delay. They share the axle, the slope limit and "Only cranked forward". The graph, the
checks, the suggestion and the sizes are the selected cam's, and each cam's tab shows whether it has
warnings or can't be cut.

- **Add cam** puts a copy of the selected cam last, and selects it. **Remove cam** takes the selected
  one away, unless it's alone, and selects the one that takes its number, or else the last.
- With several cams, a toy replaces only the selected cam's figure, motion, roller and base radius,
  and asks first if those have been changed. With one cam it replaces everything, even the delay.
- The picture shows the toy from the side, with every figure, and under that the selected cam face on.
  In the side view only the lifts are to scale. On the graph, each other curve has its number at its
  highest point.
- Undo and Redo select the cam that they alter or bring back, or the first such if they undo a link.
  For a shared setting they leave the selection alone. Selecting isn't a step, and isn't saved.
- There's a template only if every cam can be cut. Otherwise the page names the first that can't.
- Each cam starts a new sheet, headed like "Cam 2 of 3". A lone cam's is headed "Cam template". One
  SVG holds them all in a row, at least 5 mm apart.
- A save or a link from before there were several cams opens as one cam with no delay.

**The delay** is a whole number of degrees from 0 to 359, and a typed one wraps round. At crank angle
A, the rod is where it would have been at A minus the delay. Every angle that's shown or typed is the
crank's, so the first dot stands at the delay. The others can go past either end of the graph, and
come in at the other. A typed angle wraps round too, and one that's out of a dot's reach puts it at
the limit that's nearer round the turn. With no delay, the first dot is at both ends and nothing can
pass it, so a typed angle is just held between the dot's neighbors.

## The width of the cut

**Cut width** is from 0 to 10 mm, and starts at 0. A typed number is rounded to hundredths, with a
half going up, and held in that range. It takes effect on Enter, on leaving the field, on
**Download SVG** and on closing the dialog. The SVG's red lines then show the middle of the cut.

- If it isn't a number, the page says so, and the field goes back to the width in force. A press on
  **Download SVG** that's refused like that gives no file, and the next gives one for that width.
- Each outline lies half the width outside its cam's edge, measured square to the edge.
- Each hole's diameter is smaller by the whole width. If the cut is as wide as the axle or wider, the
  hole is a blue circle at its true size, and the dialog and the description say to drill it by hand.
- The marks, the arrows and the numbers keep their places on the cams, and the description gives the
  finished sizes. With a width above 0, it and the dialog say what width is allowed for.
- Where a hollow is too tight for the cut, the red line turns at the last place that the cut fits,
  so it neither crosses itself nor takes wood from the cam. That leaves some wood in the hollow. Only
  the dialog says so, since the SVG gives no warning that the printed sheet doesn't.
- The cams move apart to make room, so it's the red outlines that are at least 5 mm apart.

The width belongs to the machine. One serves all the cams, and the browser keeps it for all its tabs,
apart from the design. Links don't carry it, and Undo and the toys leave it alone. If what's saved
can't be read, it's 0. It never changes the printed sheets, the checks or the suggestion, and with a
width of 0 the SVG is exactly what it was before there was a width.

## The checks

The roller is on a rod straight above the axle, and the cam turns clockwise. The base radius is the
cam's radius where the motion is lowest. Heights go up to 30 mm, and dots are at least 5° apart.
Each check is made at every half degree. The brief gives no limits, so these are our own.

| Check | It passes if | If it fails |
|-|-|-|
| Slope | The cam's push leans no more than 30° from the rod, or the limit that you set. Falls count too, unless the toy is only cranked forward. | The printed template carries a warning. |
| Hollow | Its radius is at least twice the roller's. | The printed template carries a warning. |
| Peak | Its radius is at least 1 mm. Below zero, the outline would loop. | There's no template. |
| Axle | There's at least 4 mm of wood round the hole. | There's no template. |

There's also no template if the outline crosses itself, or if a lobe is too thin. That's when two
corners of the printed outline are less than 4 mm apart in a straight line, though they're at least
20 mm apart along it, whichever way round you go. The verdict gives the first reason that applies,
out of the peak, the axle, a crossing and a thin lobe. When that's a thin lobe, the turning cam has
a ringed mark across the closest such pair.

The checks are about shape alone, and know nothing of friction, weight or speed.

## The rules, and what's proved

What's *proved* holds for every design, and for each cam at any delay. What's *only tested* has been
tried on examples, many of them generated. The proofs stop short in three places, which all the rules
below share:

- **The geometry is only tested.** The proofs follow the curve as far as a cam's *lift* and slope at
  each half degree of the crank. The lift is the roller's height above its lowest place. The formulas
  that turn those into an outline and into the checks' readings aren't proved. So a proof about a
  check or an outline takes them as right, and assumes that working them out doesn't panic.
- **The page is only tested.** That's dragging, typing, the keys, the drawings and their marks, the
  wording, Undo, saving and links. It includes that each change goes to the selected cam, and that
  the page shows the answers that were proved.
- **The sheets and the SVG are only tested,** including that they show the outline and the hole that
  were checked.

**The motion closes exactly after one turn.** It's proved that the curve ends at the very height and
speed that it starts with, and that neither jumps at a dot. The cam's lift and slope close too.

**With the 0° marks in line, every cam lifts its roller as the graph shows.** It's proved that at each
half degree, the graph and the lift both have the curve's height for that angle minus the delay. That
the outline gives that lift is only tested, to 0.01 mm at its corners. The outline is 720 straight
lines between those corners, so in a tight hollow the roller can ride a little high. The most that a
review found was 0.17 mm.

**Pauses stay perfectly level.** It's proved that between two neighboring dots of one height, the
lift is the very same number at every half degree, with no slope. It's also proved that from any dot
to the next, the curve never goes above the higher or below the lower. Its shape between them is only
tested.

**The base radius is the cam's radius where the motion is lowest.** It's proved that at the lowest
dot the roller's edge is at the base radius, with no slope, and that no lift is lower.

**A delay changes no reading.** It's proved that each check has the very same reading, that many
degrees later. That the suggestion stays the same is only tested. A lobe that's within about a
micrometer of its limit could pass at one delay and fail at another, since outlines are rounded to
micrometers.

**Changing one cam never changes another,** except through the three shared settings. That's proved
for a number that's typed or slid, and for adding or removing a cam. It's only tested for drags, keys,
toys and Undo.

**There's a template only if every cam can be cut.** It's proved that a design gets its templates just
when every cam can be cut, and that each has its own cam's outline. It's also proved that the cam
that's named as being in the way is the first, and that a cam's tab agrees with its checks.

**The suggested size is the smallest that works.** A size *works* if every check passes at every half
degree, and the outline neither crosses itself nor has a lobe that's too thin. It's proved that:

- The suggestion works, and no smaller whole radius does. There's none only if no radius from 1 to
  150 mm works.
- A cam of the suggested size can be cut.
- The verdict is "It runs smoothly." just when the cam works.
- A check passes just when its reading is within the limit in the table above.
- The warnings are just the checks that fail, and the places to mark are just the angles where they
  do.

**A self-crossing outline is never offered as a template.** Each outline is checked before it's
offered, in the whole micrometers that are printed. It's proved that no template can be made without
passing that check, and that the check only passes if no two edges share a point, other than
neighbors. That it doesn't refuse a good outline is only tested. It's also proved that the outline
lies inside the area that's split into sheets.

**A cam whose lobe is too thin is never offered as a template, or suggested.** It's proved that no
template has two corners that are under 4 mm apart and at least 20 mm apart along the outline, either
way round. It's also proved that the search finds such a pair just when there is one, and then the
closest. Measuring the straight distance is only tested. A lobe that's under 20 mm round doesn't
count, so a short one can be thinner than 4 mm and still get a template.

**The red lines allow for the width of the cut.** That an outline's red line is half the width from
the edge is only tested, to 0.003 mm. It's proved that:

- A hole's diameter is the axle's less the whole width, and it has to be drilled just when the cut is
  as wide as the axle or wider.
- A red outline never crosses itself. Each is checked as it's made, and loses corners until it passes.
- At width 0, a red outline has the template's very corners.
- The places that are worked out for the cams keep their red outlines 5 mm apart.

**A width that's refused gets no file.** It's proved that Download SVG first finishes any typing, and
gives no file if it's told that the width was refused. Which text is refused, and that the typing is
still there for the press to find, are only tested.

**The cut's width never changes the sheets, the checks or the suggestion.** That's only tested. So is
the rule that at width 0, the file is what it was before there was a width.

**The SVG gives every warning that the printed sheet gives, and no other.** That's only tested, with
each mix of warnings that a template can have.

**A level drag or a click on a dot never changes a height.** It's proved that whenever a drag is told
that the pointer is within 0.25 mm, up or down at the graph's scale, of where it was pressed, every dot
has the height that it had as the drag began. That it's told how the pointer has moved on the screen,
and that the graph stays still, are only tested. So are a click that slips under 3 pixels, what a press
takes hold of, the angle that a dot moves to and the snapping.

**Undo and Redo only bring back a design that you had, and never change the cut's width.** That's only
tested, by button, and by key with the focus on each control.

**Once you've let go and finished typing, the design that's shown is the one that's saved.** That's
only tested, and so is the rule that a press after typing reaches what you aimed at.

Among the tests, textbook.tests is a separate model that the readings and the suggestion are compared
with, and axle.tests compares generated sessions with a plain list of cams. test/printing.py prints one
cam on one, two and four sheets, and four cams on four and seven, to PDF on A4, Letter and A2. It
expects one sheet on each page, at its true size.

## The code

It's all in site/src, with each file's tests beside it.

| | |
|-|-|
| The rules, with no vars or views | `stretch` and `motion` are the curve, `cam` is the geometry, `checks`, `sizing` and `study` judge it, and `polygon`, `necks`, `template`, `kit`, `marks` and `paper` make the templates. `kerf` and `toolpath` allow for the width of the cut. `design`, `drag`, `fields`, `keys` and `wording` serve the page. |
| The state | `workshop` has the design, its history, the selected cam and what's being typed, `shaping` the editing, `crank` the motor, `sharing` the links and `cutter` the width of the cut. `scrolling` and `pressing` keep things still under the pointer. |
| The views | `app`, `stage`, `lineup`, `figures`, `axle`, `editor`, `entry`, `plot`, `report`, `parts`, `examples`, `cutting` and `sheet`. |

The page uses Stet's look, icons, dialog, tabs, toasts, tooltips, shortcuts and undo. It leaves out
extra/zoomable, since a drag on the toy turns its crank, a drag on the graph moves a dot, and the
template is meant to be read on paper. It also leaves out the shortcuts' Listener, which gives Ctrl+Z
in a field to the browser.

A drag works out only the selected cam again, unless it's on a shared setting. In Chromium, a move of
a dot takes about 5 ms with one cam, and 6 ms with four. The lines that allow for the cut are only
worked out for a download, and take about a tenth of a second for four of the largest cams.
