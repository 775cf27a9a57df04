# How the Washing Hangs

Two mountain households share a washing line. You're shown the rope, coiled beside a ruler, with
each garment pegged at its mark and labelled with its weight. Sketch the shape that the loaded line
will take, and let go. The real rope unrolls, drops over your sketch and settles, and you're marked
separately for **depth** (40), **low point** (30) and **kinks** (30).

A game is a week of seven rounds. Uneven peaks arrive on Thursday, and the quilt on Saturday.

- **Drag** to draw freehand, and draw over any part to redo it. Or **tap** to pin a corner, which
  you can then drag.
- With a keyboard, tab to the picture. The arrows move a pencil, Space pins and Enter lets go.
- The week's number is in the address, so a link gives a friend the same seven lines.
- The browser keeps your last twenty weeks and your best total. A sketch is saved when you let go.

It's written in Stet, whose pages are experimental. It has only been tried in Chromium.

    stet run --watch    # serves it at http://127.0.0.1:8080
    stet test           # runs the tests, some of which need Chromium
    stet prove          # proves the claims
    stet release        # writes the site to site/dist

## Choices that the brief left open

- A peg grips the rope. So its place is measured along the rope, and it moves sideways as the line
  sags. Each garment hangs from one peg.
- The rope is a chain of 25 cm links that don't stretch, and weighs 0.2 kg a metre.
- Depth is measured down from the lower post. A round is only dealt if it has one clear low point.
- A garment needs a kink if it bends the rope by 13° or more. A corner still counts if the sketch is
  too shallow, or if the corner has moved along with the low point, so that the same mistake isn't
  charged again. A sharp corner that no garment makes costs 6.

## What counts as a corner

A corner is a place where the sketch's turn is gathered, with straighter line on both sides. An even
sweep isn't one, however tightly it curves, so it's neither ticked nor charged as a stray. A tip
that's rounded off within 15 cm to each side still counts. To tell, the metre or so of line on each
side of a bend is fitted with a corner and with a smooth sweep (site/src/rules/corners.stet).

A shaky hand and a faint corner can't always be told apart. **The rule is that a faint corner only
counts in a sketch that also has a plain one.** A corner is plain if it's a pin, or if it fits three
times better than any sweep, and faint if it fits just a fifth better.

**Its limit** is that a wobble can still mislead it, either way:

- A shake of 1 cm can hide a kink of under 15°, and one of 2.5 cm a kink of about 25°. If it hides
  the only plain corner, the faint ones go with it. Whole pixels are a shake too: tracing the rope
  loses a kink in up to 1 round in 100 by a finger on a phone, and about 1 in 700 at worst by mouse.
- Beside a plain corner, a wobble can be taken for a faint one. And the jolts of a quick finger on a
  very shallow or very steep bowl can pass for a plain one, as can the straight pieces of a flick.
- A dragged corner can be read as part of a curve if it's less than a metre from another, or if the
  metre of line beside it turns more than it does. A pin never is.

## The rules, and how they're kept

The solver only proposes a shape. It's checked on every deal, and a line that fails is thrown away.
What's **proved** is that nothing can become a `Round` (site/src/rules/round.stet) unless:

- **The settled rope keeps its given length,** to within a millimetre, and is tied to both posts.
- **The garments stay in their pegged order** from left to right.
- **The line clears the ground and stays within the picture.** Every joint of the rope, and the box
  that each garment hangs in, is inside the picture, and is 20 cm above each of the ground's points
  that is under it or less than 25 cm to the side.

These are proved too:

- A weight is a whole number of kilograms, by its type.
- A score is from 0 to 100. A smaller error in depth or low point never earns fewer marks.
- Handing in adds a sketch only for the day that's due, and only once. Neither that nor going on
  to the next day changes an earlier sketch.

These are **only tested**:

- That the shape is the one that a real rope would take. It's compared with a catenary, a
  right-angled triangle, the balance of forces at each joint, and a simulated rope left to swing.
- The two small helpers that the claims share with the check: the distance between two points, and
  where each of the ground's points is.
- That good lines are found at all. At least one in ten passes, and the page gives up after 1,000.
- Measuring a sketch, finding its kinks, and keeping the three kinds of mistake apart. That includes
  two rules for every round: **a smooth sweep from post to post, drawn with a steady hand, earns no
  marks for kinks,** and **tracing the real rope, or pinning its pegs, earns 100.**
- All that the page shows: that **every weight is shown beforehand**, that the coil and the rope are
  drawn to length, that each garment's drawing fits its box, and the figures in the feedback.
- Drawing by mouse, touch and keyboard, saving, and playing in two tabs at once.

The fall is a show. While it lasts the rope may bunch up, or stretch by a few percent, and nothing
keeps it off the ground. It's then eased onto the checked shape.

## The code

| Under site/src | What's there |
|-|-|
| rules/ | Plain functions and their claims. Start with line, statics and round, and then verdict. |
| picture/ | The SVG drawings, which keep no state. |
| progress.stet, game.stet | The state of the week, and of the round in play. |
| The rest | The screens, from app.stet down. |

Rounds aren't saved, but dealt again from the week's number. So a change to rules/deal.stet changes
saved and shared weeks too. Nor are marks saved: a saved sketch is marked afresh, and only the best
total stands as it was earned.

The page uses Stet's look, icons, dialog, toasts, tooltips, shortcuts and extra/undo. It leaves out
extra/data_table, since the washing is a list of at most five things that has to stay in pegged
order, and extra/gestures and extra/zoomable, since here a drag draws and nothing pans or zooms. The
help lists its keys by hand, because shortcuts' sheet wouldn't have the picture's own.
