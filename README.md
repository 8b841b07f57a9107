# Wooden Cam Shaper

Draw the rise and fall that you want from a hand-cranked toy, and get the cam that produces it. The
page turns the cam under its roller, marks where it would jam, finds the smallest size that works,
and prints a template to cut. Up to four cams can share the axle, each timed against the others. It
runs in the browser, with no server.

It's written in Stet, whose pages are experimental. It has only been tried in Chromium, and no cam
from it has been cut in wood yet.

    stet run --watch       # serves it at http://127.0.0.1:8080
    stet test              # runs the tests, many of them in Chromium
    stet test --scripts    # also tests page breaks, which takes Python 3
    stet prove             # proves the claims
    stet release           # writes the site to site/dist

## Limits

- Rollers and axles are whole millimeters. For an inch size, enter the nearest, and drill the hole
  to fit the real dowel.
- The largest base radius is 150 mm. A motion that needs more gets no suggestion.
- A browser that's killed may lose the last minute's work, and a reload loses a number that's still
  being typed.
- **Remove cam** doesn't ask first. Undo brings the cam back, but not after a reload.

## Using it

1. Start from the bird, the rabbit, the boat or the hammer.
2. Drag the dots on the graph, or press anywhere to add one. Two level dots make a pause, which
   can be dragged whole. The arrow keys move a dot, in larger steps with Shift, and Delete removes
   it. Enter goes to its fields and buttons. Escape cancels a drag, and Ctrl+Z undoes a change.
   A dragged height snaps to a half millimeter or a neighbor's height, unless the drag is level.
3. Set the roller and the axle. If anything is marked, reshape it or take the suggested size.
   Press a check to turn the crank to its worst place, or drag round the axle to crank by hand.
4. For another moving part, press **Add cam**, and set its **Delay**.
5. Press **Cutting template** to print at true size, or to download an SVG. A large cam is spread
   over several sheets of A4 or Letter. For a laser or a router, type its **Cut width** first.

A template shows its cam as it stands with the crank at 0°, and has a 0° mark straight above the
hole. With several cams, it has the cam's number too. Both are within 4 mm of the hole, so they're on
the wood of every cam. Glue the cams on with their marks in line.

In the SVG, red is cut and blue is engraved. Its description, which isn't drawn, says so, and has
each printed sheet's sizes, delay and warnings, and any "Never crank it backward." The mark and the
number are blue lines, and so is an arrow beside the hole, which shows that the cam turns clockwise.

One design is kept in the browser, and **Copy link** puts it in a link. Once you've changed it, a toy
or a link asks before it takes its place. All of a browser's tabs share that design. Undo doesn't
outlast a reload or a change in another tab.

If the saved design can't be read, the page shows the bird and says why, at each visit. What's saved
stays untouched until you change something, so a link asks first then too.

## Several cams

A design has one to four cams, numbered along the axle. Each has its own figure, motion, roller, base
radius and delay. They share the axle, the slope limit and "Only cranked forward". The graph, the
checks, the suggestion and the sizes are the selected cam's, and each cam's tab shows whether it has
warnings or can't be cut.

- **Add cam** puts a copy of the selected cam last, and selects it. **Remove cam** takes the selected
  one away, unless it's alone, and selects the one that takes its number, or else the last.
- With several cams, a toy replaces only the selected cam's figure, motion, roller and base radius,
  and asks first if those have been changed. With one cam it replaces everything, even the delay.
- The picture shows the toy from the side, with every figure, and under that the selected cam face on.
  In the side view only the lifts are to scale. On the graph, each other curve has its number at its
  highest point.
- Undo and Redo select the cam that they alter or bring back, or the first such if they undo a link.
  For a shared setting they leave the selection alone. Selecting isn't a step, and isn't saved.
- There's a template only if every cam can be cut. Otherwise the page names the first that can't.
- Each cam starts a new sheet, headed like "Cam 2 of 3". A lone cam's is headed "Cam template". One
  SVG holds them all in a row, at least 5 mm apart.
- A save or a link from before there were several cams opens as one cam with no delay.

**The delay** is a whole number of degrees from 0 to 359, and a typed one wraps round. At crank angle
A, the rod is where it would have been at A minus the delay. Every angle that's shown or typed is the
crank's, so the first dot stands at the delay. The others can go past either end of the graph, and
come in at the other. A typed angle wraps round too, and one that's out of a dot's reach puts it at
the limit that's nearer round the turn. With no delay, the first dot is at both ends and nothing can
pass it, so a typed angle is just held between the dot's neighbors.

## The width of the cut

**Cut width** is from 0 to 10 mm, and starts at 0. A typed number is rounded to hundredths, with a
half going up, and held in that range. It takes effect on Enter, on leaving the field, on
**Download SVG** and on closing the dialog. The SVG's red lines then show the middle of the cut.

- Each outline lies half the width outside its cam's edge, measured square to the edge.
- Each hole's diameter is smaller by the whole width. If the cut is as wide as the axle or wider, the
  hole is a blue circle at its true size, and the dialog and the description say to drill it by hand.
- The marks, the arrows and the numbers keep their places on the cams, and the description gives the
  finished sizes. With a width above 0, it and the dialog say what width is allowed for.
- Where a hollow is too tight for the cut, the red line turns at the last place that the cut fits,
  so it neither crosses itself nor takes wood from the cam. That leaves some wood in the hollow. Only
  the dialog says so, since the SVG gives no warning that the printed sheet doesn't.
- The cams move apart to make room, so it's the red outlines that are at least 5 mm apart.

The width belongs to the machine. One serves all the cams, and the browser keeps it for all its tabs,
apart from the design. Links don't carry it, and Undo and the toys leave it alone. If what's saved
can't be read, it's 0. It never changes the printed sheets, the checks or the suggestion, and with a
width of 0 the SVG is exactly what it was before there was a width.

## The checks

The roller is on a rod straight above the axle, and the cam turns clockwise. The base radius is the
cam's radius where the motion is lowest. Heights go up to 30 mm, and dots are at least 5° apart.
Each check is made at every half degree. The brief gives no limits, so these are our own.

| Check | It passes if | If it fails |
|-|-|-|
| Slope | The cam's push leans no more than 30° from the rod, or the limit that you set. Falls count too, unless the toy is only cranked forward. | The printed template carries a warning. |
| Hollow | Its radius is at least twice the roller's. | The printed template carries a warning. |
| Peak | Its radius is at least 1 mm. Below zero, the outline would loop. | There's no template. |
| Axle | There's at least 4 mm of wood round the hole. | There's no template. |

There's also no template if the outline crosses itself, or if a lobe is too thin. That's when two
corners of the printed outline are less than 4 mm apart in a straight line, though they're at least
20 mm apart along it, whichever way round you go. The verdict gives the first reason that applies,
out of the peak, the axle, a crossing and a thin lobe. When that's a thin lobe, the turning cam has
a ringed mark across the closest such pair.

The checks are about shape alone, and know nothing of friction, weight or speed.

## The rules, and what's proved

A motion's curve is worked out in whole nanometers. A cam keeps it as a *lift* in floats for each
half degree of the crank, and the outline, the checks and the animation are all made from those. So
all that's said below of a cam holds for each one, at any delay.

**The motion closes exactly after one turn.** It's proved that the curve ends at the height and the
speed that it starts with, and that neither jumps where two stretches of it join. "Exactly" means
equal. It's also proved that at its delay, the cam has the height, the speed and the arriving
acceleration that the turn ends with.

**With the 0° marks in line, every cam lifts its roller as the graph shows.** It's proved that at each
sampled crank angle, the height that's given to the graph is the curve's at that angle minus the
delay, and that the cam's lift is the same height, measured from the lowest dot. Where the dots, the
pauses and the marks are drawn is only tested.

**Pauses stay perfectly level.** It's proved that at every sampled angle between two neighboring
dots of one height, the rod is at that height with no speed or acceleration. From one of those dots
to the other, the cam's lift is the very same number, and its slope is zero. From any dot to the next
the curve never goes above the higher or below the lower, and it passes a dot as fast on a fall as it
would on the same rise. Its shape between the dots is only tested. So is dragging a pause whole.

**The base radius is the cam's radius where the motion is lowest.** It's proved that lifts are
measured from the lowest dot, and that none is below zero. At that dot the cam has no slope, and the
roller's edge is at the base radius, to a billionth of a millimeter.

Those proofs stop at the lifts and slopes. Turning them into an outline is only tested. The tests
lower a roller onto the outlines of generated designs at generated delays, also as they're read back
from the SVG, and expect it to rest within 0.01 mm of the height that was drawn.

**A delay changes no reading.** It's proved that each check has the very same reading, that many
degrees later. That the suggestion stays the same is only tested. A delayed outline is rounded to
micrometers afresh, and it's those corners that are checked, so a lobe that's within about a
micrometer of its limit could pass at one delay and fail at another.

**Changing one cam never changes another,** except through the three shared settings. A cam is worked
out from its own choices and those settings alone. It's proved that a number that's typed or slid
for one cam leaves the others as they were, and the shared settings too unless it's one of them, and
that adding or removing a cam keeps the rest in order. That the page sends each change to the
selected cam is only tested, and so are drags, keys, toys and Undo. axle.tests compares generated
sessions with a plain list.

**There's a template only if every cam can be cut.** It's proved that a design's templates can be
made just when every cam can be cut, and that each has its own cam's corners. It's also proved that
the cam that's found to be in the way is the first, that a tab's standing agrees with its cam's
checks, and that the places that are worked out for the SVG keep the red outlines 5 mm apart. That
the page shows those answers, and that the file uses those places, is only tested.

**The suggested size is the smallest that works.** It's proved that the suggestion passes every
check at every sampled angle with an outline that neither crosses itself nor has a lobe that's too
thin, and that no smaller whole radius does. There's no suggestion only if none from 1 to 150 mm
works. These are proved too:

- A check passes just when its reading is within the limit in the table above.
- The verdict that a cam runs smoothly goes by the same rule as the suggestion.
- A cam of the suggested size is offered a template.
- The list of warnings has just the checks that fail, and the zones that are found for marking are
  exactly the angles where they do.

The formulas for the readings are only tested. On generated designs, every reading at every half
degree, and the suggestion, are compared with a separate model in textbook.tests.

**A self-crossing outline is never offered as a template.** Each outline is checked at run time,
before it's offered, in the whole micrometers that are printed. It's proved that no template can be
made without passing that check, and that the check only passes if no two edges share a point, other
than neighbors. That it doesn't refuse a good outline is only tested. The line that allows for a
cut's width goes through the same check, and it's proved that none can be made without passing. It's
also proved that the outline lies inside the area that's split into sheets, and the compiler checks
that a file can only be downloaded through the function that takes a design's templates. That the
printed sheets show those templates' corners and the hole that was checked, and that the file is
drawn from them, is only tested.

**The red lines allow for the width of the cut.** It's proved that the diameter that's worked out for
a hole is the axle's less the whole width, that there's none just when the cut is as wide as the axle
or wider, and that at width 0 the line to cut has the template's very corners. That the file uses
those answers is only tested. So is the line's distance from the edge: on the toys, on notches and
overhangs, and on generated designs, it has to be half the width to within 0.003 mm.

**The cut's width never changes the sheets, the checks or the suggestion.** That's only tested. So is
the file at width 0, against the digests of two that were written before there was a width.

**A cam whose lobe is too thin is never offered as a template, or suggested.** It's proved that no
template has such a pair of corners, and that the search finds a pair just when there is one, and
then the closest. Each edge's length is rounded up to a nanometer, so a way round that's short of
20 mm by less than a micrometer may count as 20. The straight distance between two corners is only
tested, against textbook.tests. The order of the reasons and the mark are only tested too.

The proofs about an outline assume that working out its corners doesn't panic, as it would for one
that's a meter from the axle. That's only tested, on generated designs.

**The SVG gives every warning that the printed sheet gives, and no other.** Both take their words
from one function. That they agree is only tested, with each mix of warnings that a template can
have.

**A level drag never changes a height.** It's proved that whenever the pointer is within 0.25 mm on
the graph, up or down, of where it was pressed, every dot has the height that it had as the drag
began, wherever the pointer has been in between. What a press takes hold of or adds, the angle that
a dot moves to and the snapping are only tested.

Everything else on the screen is only tested: dragging, typing, the keys, the drawings and their
marks, the wording, undo, saving, links and the downloaded file. So is printing. test/printing.py
prints one cam on one, two and four sheets, and four cams on four and seven, to PDF on A4, Letter and
A2. It expects one sheet on each page, at its true size.

## The code

It's all in site/src, with each file's tests beside it.

| | |
|-|-|
| The rules, with no vars or views | `stretch` and `motion` are the curve, `cam` is the geometry, `checks`, `sizing` and `study` judge it, and `polygon`, `necks`, `template`, `kit`, `marks` and `paper` make the templates. `kerf` and `toolpath` allow for the width of the cut. `design`, `drag`, `fields` and `wording` serve the page. |
| The state | `workshop` has the design, its history, the selected cam and what's being typed, `shaping` the editing, `crank` the motor, `sharing` the links and `cutter` the width of the cut. |
| The views | `app`, `stage`, `lineup`, `figures`, `axle`, `editor`, `entry`, `plot`, `report`, `parts`, `examples`, `cutting` and `sheet`. |

The page uses Stet's look, icons, dialog, tabs, toasts, tooltips, shortcuts and undo. It leaves out
extra/zoomable, since a drag on the toy turns its crank, a drag on the graph moves a dot, and the
template is meant to be read on paper.

A drag works out only the selected cam again, unless it's on a shared setting. In Chromium, a move of
a dot takes about 5 ms with one cam, and 6 ms with four. The lines that allow for the cut are only
worked out for a download, and take about a tenth of a second for four of the largest cams.
