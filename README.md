# Wooden Cam Shaper

Draw the rise and fall that you want from a hand-cranked toy, and get the cam that produces it. The
page turns the cam under its roller, marks where it would jam, finds the smallest size that works,
and prints a template to cut. It runs in the browser, with no server.

It's written in Stet, whose pages are experimental. It has only been tried in Chromium, and no cam
from it has been cut in wood yet.

    stet run --watch    # serves it at http://127.0.0.1:8080
    stet test           # runs the tests, many of them in Chromium
    stet prove          # proves the claims
    stet release        # writes the site to site/dist

## Using it

1. Start from the bird, the rabbit, the boat or the hammer.
2. Drag the dots on the graph, or press anywhere to add one. Two level dots make a pause, which
   can be dragged whole. The arrow keys move a dot, in larger steps with Shift, and Delete removes
   it. Escape cancels a drag, and Ctrl+Z undoes a change.
3. Set the roller and the axle. If anything is marked, reshape it or take the suggested size.
   Press a check to turn the crank to its worst place, or drag round the axle to crank by hand.
4. Press **Cutting template** to print at true size, or to download an SVG. A large cam is spread
   over several sheets of A4 or Letter.

One design is kept in the browser, and **Copy link** puts it in a link.

## The checks

The roller is on a rod straight above the axle, and the cam turns clockwise. The base radius is the
cam's radius where the motion is lowest. Heights go up to 30 mm, and dots are at least 5° apart.
Each check is made at every half degree. The brief gives no limits, so these are our own.

| Check | It passes if | If it fails |
|-|-|-|
| Slope | The cam's push leans no more than 30° from the rod, or the limit that you set. Falls count too, unless the toy is only cranked forward. | The template carries a warning. |
| Hollow | Its radius is at least twice the roller's. | The template carries a warning. |
| Peak | Its radius is at least 1 mm. Below zero, the outline would loop. | There's no template. |
| Axle | There's at least 4 mm of wood round the hole. | There's no template. |

They're about shape alone, and know nothing of friction, weight or speed.

## The rules, and what's proved

**The motion closes exactly after one turn.** It's proved that the curve ends at the height and the
speed that it starts with, and that neither jumps where two stretches of it join. The curve is worked out
in whole nanometers, so "exactly" means equal.

**Pauses stay perfectly level.** It's proved that at every sampled angle between two dots of one
height, the rod is at that height with no speed or acceleration. Between any two dots it never goes
above the higher or below the lower.

Turning that curve into an outline takes floats, and is only tested. The tests lower a roller onto
the outlines of generated designs, and expect it to rest within 0.01 mm of the height that was drawn.

**The suggested size is the smallest that works.** It's proved that the suggestion passes every
check at every sampled angle with an outline that doesn't cross itself, and that no smaller whole
radius does. There's no suggestion only if none from 1 to 150 mm works. It's also proved that a cam
of the suggested size is offered a template, and that the zones which are found for marking are
exactly the angles that fail. The checks' own formulas are only tested, against figures that were
worked out separately.

**A self-crossing outline is never offered as a template.** Each outline is checked before it's
offered, in the whole micrometers that are printed. It's proved that no template can be made without
passing that check, and that the check only passes if no two edges share a point, other than
neighbors. It's also proved that the outline lies inside the area that's split into sheets.

Everything on the screen is only tested: dragging, the drawings and their marks, the wording, undo,
saving, links, the downloaded file and the size of the printout. How the sheets break into pages
was checked by hand.

## The code

It's all in site/src, with each file's tests beside it.

| | |
|-|-|
| The rules, with no vars or views | `stretch` and `motion` are the curve, `cam` is the geometry, `checks` and `sizing` judge it, and `polygon`, `template` and `paper` make the template. `design`, `drag` and `wording` serve the page. |
| The state | `workshop` has the design and its history, `shaping` the editing, `crank` the motor and `sharing` the links. |
| The views | `app`, `stage`, `figures`, `editor`, `plot`, `report`, `parts`, `examples`, `cutting` and `sheet`. |

The page uses Stet's look, icons, dialog, toasts, tooltips, shortcuts and undo. It leaves out
extra/zoomable, since a drag on the toy turns its crank, a drag on the graph moves a dot, and the
template is meant to be read on paper.
