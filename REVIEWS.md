# Reviews

## 2027-01-09, of commit 607b036

I drove the built site in Chromium, by mouse and by touch, from 320 to 1920 px wide. I tried sound,
mangled and out-of-range links, Back and reload, two tabs, double clicks, odd typed numbers, a refused
clipboard and full storage. I also ran 55,000 random practice lines through the rules, with light,
heavy and mixed loads, between 21 pairs of posts. Each came back the same from its link, and none
was wrongly refused for the ground. Each that was let go kept its length, and pinning its pegs found
every kink. Pinning also earned 100 in every round of weeks 1 to 3,000.

### Bugs, worst first

**1. After a link, the browser's Back button brings back an old sketch, which replaces the saved
one.** It takes just one tab.

- Input: open `?week=1`, hand in Monday and go on to Tuesday. In the same tab, open
  `?week=1&practise=monday&rope=11.5&washing=overcoat-9-4.5`. Press "Back to the week", and pin three
  corners on Tuesday. Press the browser's Back button.
- Right: Tuesday with its three pins, as a reload shows. README.md says that an unfinished sketch is
  kept, and its only exception is for two tabs.
- Seen: Tuesday is blank. Pin one corner and reload, and only that one is there. The three are lost
  without a word.
- If Tuesday had a pin before the link was opened, Back shows just that pin. "Let go of the rope"
  then hands in that old sketch for good, and the newer one is erased.
- This was in Chromium itself, where Back restores the earlier page without loading it again.

**2. On a phone, a double tap on "Back to the week" draws on the week's sketch.**

- Input: at 390 by 800, be on Wednesday of week 1 with one pin. Practise Monday's line, and tap the
  middle of "Back to the week" twice, 150 ms apart.
- Right: Wednesday with its one pin. Practice never changes a sketch of the week, and a second Enter
  on that button is already harmless.
- Seen: the sketch gains a pin up on the ruler, 7.9 m across and 2.9 m above the posts, and is saved
  with it. Undo is there to take it back, but not after a reload. The sketch changed at all six
  upright sizes that I tried from 320 to 430 px wide, and at no other size.

**3. A link whose week "can't be read" can still go to that week.** This one is slight.

- Input: open `?week=2`, and then `?week=01&practise=monday&rope=11.5&washing=overcoat-9-4.5`.
  `week=%2B1` does the same.
- Right: week 2, with the message. README.md says that if the week can't be read, the page shows the
  latest one, and that it never guesses.
- Seen: "That link can't be opened because its week can't be read.", over week 1, at `?week=1`.

### For the owner to decide

- **A link is refused to a friend who hasn't played up to its day,** as README.md asks about. A new
  week is one of 99,999, so that's any friend who hasn't been sent the week before. The link is also
  wiped from the address.
- **A refused link still changes which week is the latest.** Be on Wednesday of week 48213, open a
  link to week 1, and later open the plain address. It shows week 1's blank Monday. Week 48213 is
  still saved, but nothing on the page leads to it.
- **A second tab doesn't follow an unfinished sketch,** and links often open in one. Open a link in a
  new tab, add two pins in the first, and press "Back to the week" in the new one. It shows the
  sketch without them, and by README.md's rule the next stroke there replaces them.
- **With storage full, letting go erases the saved unfinished sketch too.** The page says that it
  couldn't save. After a reload the day is blank, with neither sketch, and can be tried again.
- **In practice, a kink of under 13° can be asked for,** though README.md gives 13° as the rule. Trace
  `?week=1&practise=monday&rope=10&washing=socks-1-1.5_socks-1-3_socks-1-5_socks-1-7_socks-1-8.5`
  exactly, and it gets 0 of 30 and "Missing: the socks at 5 m (10°)". I saw none in a dealt round.
- **The accepted limit on tracing a light load is wider than its figure suggests.** README.md gives
  233 of 16,714 lines. With only 1 kg socks, an exact trace lost a kink on 2,189 of 9,672. On
  `?week=1&practise=monday&rope=11&washing=socks-1-1.5` it gets 0 of 30, for a kink of 27°.
- **A double click on a garment's × takes off the next garment too.** On Tuesday of week 1, the socks'
  takes the trousers with them.
- **On a phone that's held sideways** (844 by 390), "Let go of the rope" still scrolls out of sight.
  The ticket only asked about an upright one.

## 2027-01-09, a second look, of commit f91d9f1

The last review dwelt on links and practice's rules, so this one is mostly of the week itself. The
code hasn't changed since. I drove the built site in Chromium, where touch is emulated.

- I played 140 rounds of 20 weeks by mouse, against a solver of my own. Every rope was within a
  millimetre of mine, every pinning or trace earned 100, and the totals added up.
- I made 600 random moves, by mouse and again by touch: strokes, pins, keys, Undo, reloads and
  practice's controls. The saved sketch kept up with the picture, and practice saved nothing.
- I tried a whole week with storage blocked, a twenty-first week, Back during a fall, two tabs handing
  in the same day, typing during a fall, shortcuts under a dialog, and odd saved sketches.
- Through the rules, I marked 63,000 sketches pinned roughly at the pegs, 50,400 smooth sweeps and
  35,000 scribbles. Nothing panicked, no clear pin by its peg lost its kink, and no sweep got a stray.

### Bugs, worst first

**1. On a small phone that's held sideways, the player is stuck on the picture, and trying to scroll
spoils the sketch.**

- Input: by touch at 640 by 360, open `?week=1`, hand in Monday and tap "On to Tuesday". Pin a corner
  4.7 m across and 2.8 m down. Swipe up the middle of the screen, to reach "Let go of the rope".
- Right: the player can get to the buttons, and see the washing and its weights, with the sketch as
  they drew it. SPEC.md has the weights shown before the sketch is made.
- Seen: the page scrolls itself so that the picture fills the screen from top to bottom. The ruler and
  the washing are cut off above it, and Undo and "Let go of the rope" are below it. The swipe doesn't
  scroll. It adds a pin 30 cm above the posts, which is saved.
- The margins are 13 px wide, but a swipe 3 px or more from the screen's edge didn't scroll either.
  One at 2 px did. Otherwise the way out is to turn the phone upright.
- It's the same at 568 by 320, 640 by 280 and 659 by 360. From 660 px wide, the buttons are in sight.

**2. A double click on "Cancel", in "Start a new week?", draws on the sketch.** It's like the last
review's second bug, but needs neither practice nor a phone.

- Input: by mouse at 1280 by 800, be on Wednesday of week 1 with one pin. Press "New week", and
  double click the middle of "Cancel".
- Right: Wednesday with its one pin, since cancelling should change nothing.
- Seen: the sketch gains a pin 8.6 m across and 2 m down, and is saved with it. Undo is there to take
  it back, but not after a reload.
- A double tap did so at all five upright sizes that I tried, from 320 to 768 px wide. At 640 by 360,
  so did one on "Start", "On to Thursday", "Start a new week" and the help's "Back to the washing".

**3. The last review's first bug doesn't need a practice link.** Loading the page again in the same
tab, at another address, is enough.

- Input: open `?week=1` and pin one corner. In the same tab, open the plain address, which carries on
  with week 1, and pin two more. Press the browser's Back button.
- Right: all three pins, which are what's saved.
- Seen: just the first. Going by way of `?week=2` and then `?week=1` brings back the old sketch too.

### For the owner to decide

- **A mangled link to a week opens another week, without a word.** `?week=48213.`, with a sentence's
  full stop, gave a new player week 4194. Someone who has played gets their latest week. The address
  is rewritten, and the screen doesn't show the week's number, so two friends may compare scores on
  different lines. A practice link that can't be read does say so.
- **A pinch on the picture draws.** At 390 by 800 it didn't zoom, and its first finger drew over the
  sketch's only pin.
- **Two taps can make three pins.** Draw a bowl, and tap 3.2 m and 4 m across. The scrap of bowl that's
  left between them becomes a pin too.
- **A smooth sweep can still earn a tick, though seldom.** A finger's bowl of random depth and place
  got one in 7 of 4,200 rounds, which is a limit that README.md names. A bowl through the true low
  point that starts and ends up to 80 cm short of the posts, and 25 cm off their height, got one in 14
  of 12,600, and scored up to 99. None did that came within 30 cm of them.
