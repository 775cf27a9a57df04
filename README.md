# How the Washing Hangs

This is a web page on which you guess how a loaded washing line will hang. Two mountain households
share the line. You're shown the rope, coiled beside a ruler, and where each garment is pegged and
what it weighs. You sketch the shape that you expect, and let go. The real rope then drops over your
sketch, and the page tells you how far off you were in depth, in the low point and in the kinks.

## Start it, and play a round

You need Stet, and node 22.15 or later. Run this in the project's folder:

    stet run --watch

1. Open <http://127.0.0.1:8080/?week=1>. Monday has 11 m of rope between posts that are 9.5 m apart,
   and a 9 kg overcoat is pegged 4.5 m along it.
2. The dots in the picture are a metre apart. Click the one that's 5 m across from the left post and
   2 m down, which pins a corner there. To hit it exactly, tab to the picture, press Shift+Down
   twice and Right twice, and then press Space.
3. Press **Let go of the rope**. Once it has settled, you score 61 out of 100. Your sketch was 0.71
   m too shallow, and its low point was 1.41 m too far right, but you drew the overcoat's kink.
4. Press **Practise this line** to try it again, or **On to Tuesday** for the next of seven rounds.

## What's proved

`stet prove` shows that these hold for every input. [The rules](#the-rules) have their figures.

- **The rope.** In the week and in practice, the settled rope keeps its length and is tied to both
  posts. The garments stay in their pegged order, and have whole-number weights. All of the rope and
  the washing clears the ground and is inside the picture. A dealt line has one clear low point.
  The solver only proposes a shape, so this is checked on every deal and every drop. What's proved
  is that no shape which breaks one of these rules gets past the check.
- **The marks,** once a sketch has been measured. A score is out of the right total for its line,
  and is full exactly when no fault was found. A smaller error in depth or low point never earns
  less. A sketch that hardly dips earns nothing for the low point, and a deeper one's marks for it
  depend only on how far off it is.
- **The week.** It starts on Monday, takes one sketch for the day that's due, and goes on only to
  the very next day. No move changes an earlier sketch. The week that's chosen as new really is new.
- **What's saved.** Opening a week never loses a sketch that was handed in. Nor does playing one,
  apart from the oldest week when too many have been played. The best total changes only when a
  week ends, and then only to a higher total.
- **Practice.** It opens on just the days that are handed in, with that day's line. The line stays
  within its limits. A change alters only what it names, and before a drop it keeps the sketch. The
  rope that's let go is the very line that was set up, over the gorge.
- **Links.** A week is read exactly when it's given as the rules ask. A copied link opens exactly
  the line that was copied, with the rope coiled, for just those who have handed in its day. No part
  of a line is guessed.
- **Practice saves nothing.** The compiler checks that for each function in practice.stet, which is
  all that can be done to a line in practice, and for copying a link.

## What's only tested

Everything else is only tested. For those marked †, `stet test` tries a sample, and
slow/every_round.sh tries all 699,993 rounds.

- **The rope.** That its shape is a real rope's: it's compared with a catenary, a right-angled
  triangle, the balance of forces at each joint, and a simulated rope left to swing. That a line is
  found for every round (†). That a week's number deals what it always has, to the millimetre (†).
- **Measuring a sketch,** finding its kinks, and keeping the three kinds of mistake apart:
  - Tracing the rope exactly, or pinning its pegs, earns 100 in every round (†). The trace may be at
    any speed up to 10 cm between the pointer's events. A quicker one cuts corners.
  - A smooth sweep from post to post, drawn with a steady hand, earns nothing for kinks.
  - A misplaced low point costs no kink that still has a clear corner, and one garment doesn't
    account for two corners that are 1.5 m apart.
  - A trace with half the sag, or 1.3 times it, costs nothing for kinks (†). Between level posts it
    costs nothing for the low point either, except that the shallow one gets 29 in 421 rounds whose
    bottom is nearly flat (†). Between uneven posts it can be lowest elsewhere, or have no low
    point.
- **All that the page shows.** That includes every weight beforehand, the coil and the rope drawn to
  length, each garment within its box, the figures in the feedback, and the layouts.
- **Drawing** by mouse, touch and keyboard, at any speed and in either direction, and that a double
  press, a pinch or a swipe beside the picture never draws.
- **The week.** That the page gives the rules the right week, day, sketch and total, and opens the
  new week that they choose, and that a free week is never passed over.
- **What's saved.** That it's stored and read back, that damage costs only what's damaged, and all
  that concerns unfinished sketches, two tabs, and Back and Forward.
- **Practice.** That a change goes as far as the limits allow, and that every day's line is within
  them and clears the gorge (†). The gorge's shape, that a line is only refused for the ground,
  which garment is blamed, and the comparison. That the controls and keys reach practice and not the
  week, and that practice ends when the week changes.
- **Links.** Their exact spelling, that the page acts on what was read and gives the right reason
  just once, that a link's sketch starts blank, and copying.

Stet's pages are experimental. This one has only been tried in Chromium, and touch only as Chromium
emulates it.

## The rules

### The week

- A game is a week of seven rounds. Uneven peaks arrive on Thursday, and the quilt on Saturday.
- Each day takes one sketch, which then stands. Only today can be left, once it has its sketch, and
  Sunday leads to the week's end.
- A week's number decides its seven lines, so a link gives a friend the same ones.
- A new week is never the current one, or one with a sketch saved in it, finished or not.

### The rope

- The rope is a chain of 25 cm links that don't stretch, and weighs 0.2 kg a metre. Once it has
  settled, it has its given length to within a millimetre.
- Each garment weighs whole kilograms, and hangs from one peg. A peg grips the rope, so its place is
  measured along the rope, and it moves sideways as the line sags.
- Every point of the settled rope, and of the box that each garment hangs in, is inside the picture
  and at least 20 cm above the ground straight below it.
- A line has one clear low point if its lowest joint is at least 80 cm below both ends, and the
  joints within 15 cm of that height are all within a metre of each other.
- Only such lines are dealt. At least one line in ten is good, and the page gives up after 1,000.
- Garments that share a kind are named by their pegs, as in "the wet overcoat at 1.5 m".
- **A limit:** the fall is a show, which is then eased onto the checked shape. While it lasts the
  rope may bunch up, or stretch by a few percent, or by nearly a tenth under practice's heaviest
  loads. Nothing keeps it off the ground. In 476 of the first 1,400 rounds a garment's box swings
  over a cliff or the ground on its way down, and in 2 the rope does.

### Drawing

- Drag to draw freehand, and draw over any part to redo it. Or tap to pin a corner, which you can
  then drag. A swipe that starts beside the picture never draws.
- With a keyboard, tab to the picture. The arrows move a pencil, Space pins and Enter lets go.
- A pinch doesn't draw, or zoom. A second finger calls off what the first was doing, with nothing
  saved and no Undo step, and nothing more is drawn until every finger has lifted. So a finger that
  rests beside the picture stops another from drawing. In practice a dragged peg goes back, but a
  rope that its move has coiled stays coiled.
- When a press closes, removes or replaces what was pressed, the second half of a double press does
  nothing. That's a click or tap in the same place, or another Enter or Space, within half a second.
  Quick presses on a button that stays, and quick taps on the picture, all count.

### On a phone

- Sideways, from 568 by 320 up, the whole picture and **Let go of the rope** stay in sight. The rest
  is a column beside them, where a finger can scroll.
- In practice they stay in sight upright too, and either way so does any warning about the ground.

### The marks

- **Depth earns 40.** It's measured down from the lower post, and is spot on within 10 cm.
- **The low point earns 30,** and is spot on within 15 cm. It's where a line is lowest, or the
  middle of a bottom that's flat to within a centimetre. At exactly a centimetre, rounding decides.
- A sketch whose depth is 10 cm or less, in the whole centimetres that the page gives, has no low
  point, and gets 0 of those 30. Its depth and kinks are marked like any other's. The week's average
  miss and its counts of left and right leave such days out, and say how many there were.
- **Kinks earn 30,** if every one is found and no corner is a stray. A garment needs a kink if it
  bends the rope by 13° or more, and the sharpest is asked for even if it's under that.
- A corner still counts if the sketch is too shallow, or if the corner has moved along with the low
  point, so that the same mistake isn't charged again. Each garment is looked for either in its own
  place or in the moved one, whichever is better for the player, so long as they stay in order.
- A corner of 25° or more is a stray, and costs 6, unless it dips within 70 cm of where a garment is
  looked for, or is within a metre of a post. A garment excuses a corner however sharp it is.
- A line with no clear low point, which only practice can have, is given none. Each kink is then
  looked for only at its own place, and the sketch is marked out of 70.

### What counts as a corner

A corner is a place where the sketch's turn is gathered, with straighter line on both sides. An even
sweep isn't one, however tightly it curves, so it's neither ticked nor charged as a stray. A tip
that's rounded off within 15 cm to each side still counts.

To tell, the metre or so of line on each side of a bend is fitted with a corner and with a smooth
sweep. A corner is plain if it's a pin, or if it fits three times better than any sweep, and faint
if it fits just a fifth better. **A faint corner only counts in a sketch that also has a plain
one.**

A shaky hand and a faint corner can't always be told apart, and asking more of a corner would cost
an unsteady hand real kinks. So the rule has these **limits:**

- A shake of 1 cm can hide a kink of under 15°, and one of 2.5 cm a kink of about 25°. If it hides
  the only plain corner, the faint ones go with it. In 7 of all the rounds, a trace with the larger
  shake lost a sharper kink, of up to 28°.
- Whole pixels are a shake too. A quick trace loses a kink in up to 1 round in 145 by a finger on a
  phone, and 1 in 7,000 by mouse. Of 700,000 smooth sweeps through the true low point, 3 got a tick
  by finger, and none by mouse or with no pixels at all.
- A slow wobble can pass for a plain corner, and earn all the marks for kinks or be charged as a
  stray. A bowl through the true low point, drawn by mouse in waves from 1.5 to 5 m long, got a tick
  in 124 of 700 rounds when it wandered 5 cm to each side, in 3 at 2 cm, and in none at 1 cm. It's
  the shorter waves that do it: at 5 cm, those of 2 m got a tick in 579 rounds, and of 3 to 5 m in
  none.
- Beside a plain corner, a wobble can be taken for a faint one. And the jolts of a quick finger on a
  very shallow or very steep bowl can pass for a plain one, as can the straight pieces of a flick.
- A dragged corner can be read as part of a curve if it's less than a metre from another, or if the
  metre of line beside it turns more than it does. A pin never is. But two corners within 50 cm
  count as one, even if they're pins, and within 60 cm of a post only a pin is sure to count.
- Under a very light load in practice, the rope curves beside a peg, so even an exact trace can lose
  a kink. It did on 233 of 16,714 lines that were changed at random, where pinning the pegs found
  every kink, and on 2,189 of 9,672 lines that had only 1 kg socks.

### Practice

- Once a day's sketch is handed in, **Practise this line** opens that day's line over a gorge. So do
  its tag in the calendar and its postcard, and each starts the day afresh.
- **Back to the week,** or a reload, returns to where you were. Practice also ends when the week
  changes, and leaves the address alone.
- Practice isn't saved. It never changes a mark, the best total, or a sketch of the week or its Undo
  steps, and nor does copying or opening a link.
- The rope changes by half metres. It's longer than the straight line between the posts, and 12 m
  at most. Pegs keep their distance from its left end.
- There are one to five garments, of 1 to 40 kg. A new one starts at the lightest weight that its
  kind is dealt. A garment's colour goes by its kind, and not by its peg as in the week.
- A peg moves by half metres, and can be dragged along the ruler. It stays at least 1.5 m from the
  rope's ends and from other pegs, and never passes one.
- A change stops at these limits, and moves nothing else to make room. A typed number is rounded to
  the nearest step, and takes effect on Enter or on leaving its field.
- A line that wouldn't clear the ground can be set up, copied and opened, but not let go. The page
  names the leftmost garment at fault, or else the rope.
- A sketch is marked as in the week. A blank one gets the line's depth and low point, and no marks.
- If the line differs from the day's, the day's rope shows faintly after the drop, and the two are
  compared, by the whole centimetres that the page gives for each. A line that has been changed back
  doesn't differ.
- After a drop, **Try again** or any change coils the rope and blanks the sketch, though a change
  that can't be made at all leaves it hanging. Before a drop, a change keeps the sketch.
  **Start over** blanks it either way, and brings back the day's line.

### Addresses and links

In practice, **Copy link** copies the page's address with the week, the day, the rope's length, and
each garment's kind, weight and peg, from left to right. It works before or after a drop, and holds
no sketch or score. If the browser won't copy it, the page shows it to copy by hand.

    ?week=1&practise=tuesday&rope=11&washing=socks-1-1.5_quilt-24-3.5

The kinds are socks, shirt, trousers, sheet, overcoat and quilt. The four parts may be in any order,
and anything else in an address is ignored. A part is only read if it's given once, as the page
writes it, so `11.0` and `Monday` aren't. A week is from 1 to 99999.

| If the address has | The page shows |
|-|-|
| none of the four parts | the latest week, or a new one if there's none |
| some, but no week that can be read | the same, and says that the link's week can't be read |
| just a week | that week, whichever it is |
| a week and a line that can be opened | practice on exactly that line, coiled, with a blank sketch |
| a week and any other part, otherwise | that week, and says why the link can't be opened |

- A line needs all four parts. One that's outside practice's limits, or out of order, is refused and
  not put right. So is one whose day isn't handed in, since it would give that day's answer away.
- The week that's shown is saved as the latest, even if its link was refused.
- Unless the address has just a week, it becomes the plain week's. So a reload returns to the week,
  and a link that was refused for its day has to be opened again afterward.
- A refusal is said once, and stays until it's dismissed.

### What's saved

- The browser keeps the last twenty weeks that you've played. Handing in a twenty-first week's
  Monday pushes out the week that was opened longest ago.
- It keeps your best total for a finished week, which stands as it was earned. Rounds and marks
  aren't saved, so a saved sketch is marked afresh.
- It keeps an unfinished sketch too, in up to twenty weeks, though not its Undo steps. Whenever you
  come back to the page, by Back or Forward or from another tab, it shows and hands in the sketch
  that was changed last. If that was changed elsewhere, it comes with no Undo steps.
- It's checked at run time that a sketch runs from left to right inside the picture, when it's
  handed in or read back, and that a saved week's sketches match its days.
- If a week, an unfinished sketch or the best total can't be read, just that is left out, whole, and
  the page says so once. The rest keep their order. Text that isn't JSON has no parts that can be
  read. The last damaged text stays in the browser's storage, as diary.unread or drafts.unread.
- **A limit:** with storage full, letting go can lose the unfinished sketch. The page says that it
  couldn't save, and after a reload that day is blank.

## The code

    stet test           # runs the tests, some of which need Chromium
    stet test --scripts # also tries Back and Forward in Chromium itself, driven by node
    stet prove          # proves the claims
    stet release        # writes the site to site/dist
    slow/every_round.sh # tries every round, in a quarter of an hour or more

| Under site/src | What's there |
|-|-|
| rules/ | Plain functions and their claims. Start with line, statics and round, and then verdict. Practice's are setup, session and link. |
| picture/ | The SVG drawings, which keep no state. |
| address.stet | What each kind of address does. |
| saves.stet, progress.stet | What the browser keeps, and how far the open week has got. |
| game.stet, practice.stet | The round in play, and practice. Each has a rope from falling.stet. |
| presses.stet, frame.stet | What keeps a double press or a pinch from drawing. |
| copier.stet | The one way to the clipboard. |
| The other .stet files | The screens, from app.stet down. The sheet beside each says how its parts look, and site/layout.css says where they go. |
| The .tests files | One subject each. The shared helpers are in playing.tests and rules/examples.tests. |

Rounds are dealt again from the week's number. So a change to rules/deal.stet changes saved and
shared weeks too, as can one to the notches, the checks or the solver. rules/deal.tests watches for
that.

The page uses Stet's look, icons, dialog, toasts, tooltips, shortcuts and extra/undo. It leaves out
extra/data_table, since the washing is a list of at most five things that has to stay in pegged
order, and extra/gestures and extra/zoomable, since here a drag draws and nothing pans or zooms.
Practice leaves out extra/sortable, since pegs never change their order, widgets/range_slider, which
has just two thumbs, and widgets/combobox and menus, since a plain select holds six kinds. The
help lists its keys by hand, because shortcuts' sheet wouldn't have the picture's own.
