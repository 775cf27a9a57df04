# How the Washing Hangs

Two mountain households share a washing line. You're shown the rope, coiled beside a ruler, with
each garment pegged at its mark and labelled with its weight. Sketch the shape that the loaded line
will take, and let go. The real rope unrolls, drops over your sketch and settles, and you're marked
separately for **depth** (40), **low point** (30) and **kinks** (30).

A game is a week of seven rounds. Uneven peaks arrive on Thursday, and the quilt on Saturday.

- **Drag** to draw freehand, and draw over any part to redo it. Or **tap** to pin a corner, which
  you can then drag. A swipe that starts beside the picture never draws.
- A pinch doesn't draw, or zoom. A second finger, on the picture or beside it, calls off what the
  first was doing, with nothing saved and no Undo step. Nothing more is drawn until every finger has
  lifted. In practice a dragged peg goes back, though a rope that its move has coiled stays coiled.
- On a sideways phone, from 568 by 320 up, the whole picture and **Let go of the rope** stay in
  sight, in the week and in practice. The rest is a column beside them, where a finger can scroll.
- With a keyboard, tab to the picture. The arrows move a pencil, Space pins and Enter lets go.
- When a press closes, removes or replaces what was pressed, the second half of a double press does
  nothing. That's a click or tap in the same place, or another Enter or Space, within half a second.
  Quick presses on a button that stays, and quick taps on the picture, all count.
- The week's number is in the address, so a link gives a friend the same seven lines. A link
  opens any week, but a new week is never the current one, or one with a sketch saved in it.
- A link's week is read only if it's given once, as the page writes it, from 1 to 99999. Otherwise
  the page shows the latest week, or a new one if there's none, and says once that the link's week
  can't be read. That goes for a practice link too. An address with no week and no practice line
  gets no message.
- The browser keeps the last twenty weeks that you've played, and your best total.
- It keeps an unfinished sketch too, in up to twenty weeks, though not its Undo steps. Whenever you
  come back to the page, by Back or Forward or from another tab, it shows the sketch that was changed
  last. If that was changed elsewhere, it comes with no Undo steps.
- **A limit:** with storage full, letting go can lose the unfinished sketch. The page says that it
  couldn't save, and after a reload that day is blank.
- If a saved week, an unfinished sketch or the best total can't be read, just that is left out, and
  the page says so once.

It's written in Stet, whose pages are experimental. It has only been tried in Chromium.

    stet run --watch    # serves it at http://127.0.0.1:8080
    stet test           # runs the tests, some of which need Chromium
    stet test --scripts # also tries Back and Forward in Chromium itself, driven by node
    stet prove          # proves the claims
    stet release        # writes the site to site/dist
    slow/every_round.sh # tries all 699,993 rounds, in a quarter of an hour or more

## Practice

Once a day's sketch is handed in, **Practise this line** opens that day's line over a gorge, and so
do its tag in the calendar and its postcard. **Back to the week,** or a reload, returns to where you
were. Practice isn't saved, and never changes a sketch of the week, a mark or the best total.

- The rope changes by half metres. It's longer than the straight line between the posts, and 12 m
  at most. Pegs keep their distance from its left end.
- There are one to five garments, of 1 to 40 whole kilograms. A new one starts at the lightest
  weight that its kind is dealt.
- A peg moves by half metres, and can be dragged along the ruler. It stays at least 1.5 m from the
  rope's ends and from other pegs, and never passes one.
- A change stops at these limits, and moves nothing else to make room.
- A line that wouldn't clear the ground can be set up, but not let go. The page names the leftmost
  garment at fault, or else the rope.
- A sketch is marked as in the week. A blank one gets the line's depth and low point, and no marks.
- If the line hasn't one clear low point, none is given. Each kink is then looked for only at its
  own place, and depth and kinks are marked out of 70.
- If the line differs from the day's, the day's rope shows faintly after the drop, and the two are
  compared, by the whole centimetres that the page gives for each.
- After a drop, **Try again** or any change coils the rope and blanks the sketch. Before one, a
  change keeps the sketch. **Start over** blanks it either way, and brings back the day's line.
- On a phone, upright or sideways, the picture, **Let go of the rope** and any warning about the
  ground stay in sight while the controls scroll by.

Where the ticket left it open:

- A typed number takes effect on Enter, or on leaving its field. It's rounded to the nearest step,
  and stops at its limit. A change that can't be made at all leaves a dropped rope hanging.
- A line that's changed and then changed back is the day's line, and isn't compared with it.
- Practice leaves the address alone. It ends when the week changes, and a tag starts its day afresh.
- A garment's colour goes by its kind, and not by its peg as in the week.
- Corners are found by the week's rule (below), which suits a very light load less well. There the
  rope curves beside a peg, so an exact freehand trace can lose a kink, as it did on 233 of 16,714
  lines that were changed at random. Pinning the pegs found every kink on all of them.
- **A limit:** a trace loses a kink much more often when the line has only socks. With 1 kg socks
  alone, it did on 2,189 of 9,672 lines.

In practice and in the week, garments that share a kind are named by their pegs, as in "the wet
overcoat at 1.5 m".

## A link to a practice line

**Copy link,** before or after a drop, copies the page's address with the week, the day, the rope's
length, and each garment's kind, weight and peg, from left to right:

    ?week=1&practise=tuesday&rope=11&washing=socks-1-1.5_quilt-24-3.5

The kinds are socks, shirt, trousers, sheet, overcoat and quilt. The link holds no sketch or score.
If the browser won't copy it, the page shows it to copy by hand.

- Opening it goes to that week, and opens practice on exactly that line, with the rope coiled and
  the sketch blank. The line is compared with the day's, which **Start over** brings back.
- **A link to a day that isn't handed in is refused,** since it would give that day's answer away.
  Its week still becomes the latest.
- The address becomes the plain week's, so a reload returns to the week.
- Neither copying nor opening changes a sketch of the week, a mark or the best total.
- If a link can't be opened, the page shows the week as usual, and says why, once. It never guesses.

Where the ticket left it open:

- An address is a practice link if it has any of `practise`, `rope` and `washing`. It then needs all
  four parts, once each and in any order. Anything else in it is ignored.
- A part is only read as the page writes it, so `11.0` and `Monday` aren't. A line that's outside
  practice's limits, or out of order, is refused and not put right.
- A line that would hang too near the ground can be copied, and opens with its warning.
- A practice link with no week is told that its week can't be read, and opens no practice.
- The reason stays until it's dismissed. The address is made plain either way, so a link that was
  refused for its day has to be opened again afterward.

## Choices that the brief left open

- A peg grips the rope. So its place is measured along the rope, and it moves sideways as the line
  sags. Each garment hangs from one peg.
- The rope is a chain of 25 cm links that don't stretch, and weighs 0.2 kg a metre.
- Depth is measured down from the lower post. A round is only dealt if it has one clear low point.
- A line's low point is where it's lowest. Its bottom counts from the middle only if it's flat to
  within a centimetre. At exactly a centimetre, rounding decides.
- **A sketch whose depth is 10 cm or less,** in the whole centimetres that the page gives, **has no
  low point,** and gets 0 of 30 for it. Its depth and kinks are marked like any other's. The week's
  average miss and its counts of left and right leave such days out, and say how many there were.
- A garment needs a kink if it bends the rope by 13° or more. The sharpest kink is always asked for,
  even if it's under 13°.
- A corner still counts if the sketch is too shallow, or if the corner has moved along with the low
  point, so that the same mistake isn't charged again. Each garment is looked for either in its own
  place or in the moved one, whichever is better for the player, so long as they stay in order.
- A corner of 25° or more costs 6, unless it dips within 70 cm of where a garment is looked for, or
  is within a metre of a post. A garment excuses a corner however sharp it is.
- A slow wobble may earn a kink, within the limit below. Asking more of a corner would cost an
  unsteady hand real kinks.
- Only the settled line has to clear the ground, so the washing may swing past it as it falls. In
  476 of the first 1,400 rounds, a garment's box swings over a cliff or the ground on its way down,
  and in 2 the rope does.

## What counts as a corner

A corner is a place where the sketch's turn is gathered, with straighter line on both sides. An even
sweep isn't one, however tightly it curves, so it's neither ticked nor charged as a stray. A tip
that's rounded off within 15 cm to each side still counts. To tell, the metre or so of line on each
side of a bend is fitted with a corner and with a smooth sweep (site/src/rules/corners.stet).

A shaky hand and a faint corner can't always be told apart. **The rule is that a faint corner only
counts in a sketch that also has a plain one.** A corner is plain if it's a pin, or if it fits three
times better than any sweep, and faint if it fits just a fifth better.

**Its limit** is that a wobble can still mislead it, either way:

- A shake of 1 cm can hide a kink of under 15°, and one of 2.5 cm a kink of about 25°. If it hides
  the only plain corner, the faint ones go with it. In 7 of all the rounds, a trace with the larger
  shake lost a sharper kink, of up to 28°.
- Whole pixels are a shake too: a quick trace of the rope loses a kink in up to 1 round in 145 by a
  finger on a phone, and 1 in 7,000 by mouse. They can also give a tick to a smooth sweep through
  the true low point. Of 700,000 sweeps, 3 got one by finger, and none by mouse.
- **A slow wobble can pass for a plain corner,** and earn all the marks for kinks. A bowl through the
  true low point, drawn by mouse in waves from 1.5 to 5 m long, got a tick in 124 of 700 rounds when
  it wandered 5 cm to each side, in 3 at 2 cm, and in none at 1 cm. It's the shorter waves that do
  it. At 5 cm, waves of 2 m got a tick in 579 of those rounds, and waves of 3 to 5 m in none. A
  wobble can be charged as a stray too.
- Beside a plain corner, a wobble can be taken for a faint one. And the jolts of a quick finger on a
  very shallow or very steep bowl can pass for a plain one, as can the straight pieces of a flick.
- A dragged corner can be read as part of a curve if it's less than a metre from another, or if the
  metre of line beside it turns more than it does. A pin never is. But two corners within 50 cm
  count as one, even if they're pins, and within 60 cm of a post only a pin is sure to count.

## The rules, and how they're kept

The solver only proposes a shape. It's checked on every deal, and a line that fails is thrown away.
What's **proved** is that nothing can become a `Round` (site/src/rules/round.stet) unless:

- **The settled rope keeps its given length,** to within a millimetre, and is tied to both posts.
- **The garments stay in their pegged order** from left to right.
- **The line clears the ground and stays within the picture.** Every point of the rope, between the
  joints too, is inside the picture and at least 20 cm above the ground straight below it. So is
  every point of the box that each garment hangs in.

These are proved too:

- **A dealt round has one clear low point.** Its lowest joint is at least 80 cm below both ends of
  the rope, and the joints within 15 cm of that height are all within a metre of each other. This
  too is checked on every deal.
- A weight is a whole number of kilograms, by its type.
- A score is out of 100 if the line has one clear low point, and otherwise out of 70.
- A sketch gets full marks exactly when its depth is within 10 cm, its low point is within 15 cm (if
  the line has one), and every kink is found, with no stray corners. A smaller error in depth or low
  point never earns fewer marks.
- A sketch that's 10 cm deep or less has no low point, and earns nothing for one. A deeper sketch's
  marks for the low point depend only on how far off it is.
- Handing in adds a sketch only for the day that's due, and only once. Neither that nor going on
  to the next day changes an earlier sketch.
- A week starts on Monday. Going on leads to the very next day, or from Sunday to the week's end. It
  does nothing to the week unless the day that's left is today, and has its sketch.
- The week that's chosen as new isn't the current one, and is on Monday with no sketch saved,
  finished or unfinished.
- Opening a week never loses a sketch that has been handed in. Nor does playing it, except that only
  twenty played weeks are kept. Handing in a twenty-first week's Monday pushes out the week that was
  opened longest ago.
- The best total only changes when a week ends, and then becomes that week's total if it's higher.

And of practice:

- **It opens on just the days whose sketches have been handed in,** with that day's line.
- **A rope that's let go is a `Round`** of the very line that was set up, over the gorge. So once it
  has settled, it keeps the three rules above.
- A line is always within the limits on its rope, weights, pegs and number of garments. A change
  alters nothing but what it names, and before a drop it keeps the sketch.
- **Practice saves nothing,** so it leaves the week's sketches and the best total alone. The compiler
  checks that for opening it, letting go and leaving it (site/src/practice.stet). For drawing,
  changing the line, Try again and Start over, it's only tested.

And of links (site/src/rules/link.stet and session.stet):

- **A link's week is read exactly when it's given once, as the page writes it, from 1 to 99999.**
  That the page then opens that week, or else says that it can't, is only tested.
- **A copied link opens exactly the line that was copied,** with the rope coiled, for anyone who has
  handed in that day of that week. It opens for nobody else.
- **No part of the line is guessed.** A link only opens practice if it gives the week, the day, the
  rope and the washing once each, written just as Copy link writes them.
- **Copying a link saves nothing, and nor does opening its line in practice.** The compiler checks
  that. The link's week is opened like any other, so it's saved as the latest week.

**Keeping an unfinished sketch isn't proved.** Measuring a sketch isn't proved either, so the rules on
marks start from what was measured.

These are **only tested**:

- That the shape is the one that a real rope would take. It's compared with a catenary, a
  right-angled triangle, the balance of forces at each joint, and a simulated rope left to swing.
- That good lines are found at all. At least one in ten passes, and the page gives up after 1,000.
  One is found for every round (†).
- **That a week's number deals what it always has** (†): the posts, rope, washing, ground and settled
  shape, to the millimetre. `stet test` holds 200 weeks to that, and compares the page with one.
- Measuring a sketch, finding its kinks, and keeping the three kinds of mistake apart:
  - **Tracing the real rope exactly, or pinning its pegs, earns 100** in every round (†). The
    trace may be at any speed up to 10 cm between the pointer's events. A quicker one cuts corners.
  - **A smooth sweep from post to post, drawn with a steady hand, earns no marks for kinks,** within
    the limit above. With no pixels or wobble, none of 700,000 sweeps through the true low point
    got a tick.
  - A misplaced low point costs no kink that still has a clear corner, and one garment doesn't
    account for two corners that are 1.5 m apart.
  - A trace with half the sag, or 1.3 times it, costs nothing for kinks in any round (†).
  - Between level posts, those traces cost nothing for the low point, except that the shallow one
    gets 29 in 421 rounds whose bottom is nearly flat (†). Between uneven posts, a shallower line can
    be lowest somewhere else, or have no low point, and is marked so.
- That the page gives the rules the right week, day, sketch and total, and opens the new week that
  they choose. That a free week is never passed over is only tested too.
- All that the page shows: that **every weight is shown beforehand**, that the coil and the rope are
  drawn to length, that each garment's drawing fits its box, and the figures in the feedback.
- That a stroke is drawn where the pointer went, at any speed and in either direction.
- **That the sketch that's handed in is the one that was last drawn for that day,** after Back or
  Forward (test/back_button.mjs) or in another tab.
- **That pressing a button twice, pinching, or scrolling beside the picture never draws.** Touch has
  only been tried as Chromium emulates it, and not on a real phone.
- That the picture and its buttons stay in sight on a sideways phone, with room to scroll.
- Drawing by mouse, touch and keyboard, saving, keeping an unfinished sketch, and playing in two
  tabs at once.
- In practice:
  - That a change goes as far as the limits allow, and that every day's line is within them and
    clears the gorge (†).
  - The gorge's shape, that a line is only refused for the ground, and which garment is blamed.
  - The comparison, and that with no clear low point a kink is only looked for at its own place.
  - That the page's controls and keys reach practice and not the week, whose unfinished sketch and
    Undo steps are as they were afterward, and that practice ends when the week changes.
  - That the picture, its buttons and the ground's warning stay in sight on a phone.
- For a link: its exact spelling, that the page passes it between the rules and the clipboard or the
  address, that the sketch starts blank, which reason is given for a refusal, and that it's said
  just once.
- That opening the page keeps every week, unfinished sketch and best total that can be read.

For those marked †, `stet test` tries a sample, and slow/every_round.sh tries every round.

It's **checked at run time** that a sketch runs from left to right inside the picture, when it's
handed in or read back, and that a saved week's sketches match its days. A week that fails either is
left out whole, and the others are kept in their order. Text that isn't JSON has no parts that can
be read. The last damaged text stays in the browser's storage, as diary.unread or drafts.unread.

The fall is a show. While it lasts the rope may bunch up, or stretch by a few percent, and nothing
keeps it off the ground. Under the heaviest loads in practice, it stretches by nearly a tenth. It's
then eased onto the checked shape.

## The code

| Under site/src | What's there |
|-|-|
| rules/ | Plain functions and their claims. Start with line, statics and round, and then verdict. Practice's are setup, session and link. |
| picture/ | The SVG drawings, which keep no state. |
| progress.stet, game.stet, practice.stet | The state of the week, of the round in play, and of practice. |
| presses.stet | What keeps a double press or a pinch from drawing. |
| The rest | The screens, from app.stet down. |

Rounds aren't saved, but dealt again from the week's number. So a change to rules/deal.stet changes
saved and shared weeks too, as can one to the checks or the solver. rules/deal.tests watches for that.
Nor are marks saved: a saved sketch is marked afresh, and only the best total stands as it was earned.

The page uses Stet's look, icons, dialog, toasts, tooltips, shortcuts and extra/undo. It leaves out
extra/data_table, since the washing is a list of at most five things that has to stay in pegged
order, and extra/gestures and extra/zoomable, since here a drag draws and nothing pans or zooms.
Practice leaves out extra/sortable, since pegs never change their order, widgets/range_slider, which
has just two thumbs, and widgets/combobox and menus, since a plain select holds six kinds. The
help lists its keys by hand, because shortcuts' sheet wouldn't have the picture's own.
