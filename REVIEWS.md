# Reviews

## 2027-01-09, at da1a49e

**Tried in Chromium,** on the built site: about 1,000 random strokes with a mouse and a finger, among
resizes, reloads, canceled touches and the album. After each, a separate model checked the saved
cells, the percentages and the twelve fates. Also two windows that let go at the same moment, blocked
storage, odd addresses, the keys around each dialog, a second finger, and the browser's zoom.

**Tried in the rules:** six boards peeled bare at random, in about 17,000 strokes and taps, with the
desk and the album saved and read back along the way. No panic, lost work or broken proved rule turned
up. No other browser was tried, and no real phone.

### Bugs

**1. In a few zoomed windows, a press lands as much as 53 pixels from the pointer.**

- **Input.** Set Chromium's zoom to 110%, and size the window so that the page has 1366 by 550 of the
  screen's pixels. On board 2, the Herbal is all gone but for (20, 20) and (360, 250). Click the middle
  of the first ring, which is drawn at (440, 114) in CSS pixels.
- **Right answer.** The speck comes off. TICKET.md says that a tap is a press "inside a ring, as it's
  drawn", and that it works "in a window of any size".
- **What it did.** Nothing came off, and the advice said "Scrape across the page". A click at (393, 92),
  which is 53 pixels away and outside every ring, picked the speck off.
- **Where else.** At 200%, it's 52 pixels out at 1920 by 999, and 16 at 1519 by 1200. It was right at
  1366 by 549 (110%), and at 1920 by 998, 1920 by 1000 and 1520 by 1200 (200%).

**2. On a full desk, one tug sweeps away a scrap that it has itself just freed.**

- **Input.** Board 2, in a window of 1280 by 780. Columns 200 to 379 of the Herbal's first 240 rows are
  gone, as 60 scraps of 720 cells. With the mouse, flick from (260, 166) to (300, 166), which leaves a
  flap of 270 cells. Then flick once from (280, 101) to (280, 776). That cuts the flap loose, and frees
  a strip of 1,691 cells.
- **Right answer.** Both new scraps stay, and two of 720 go. README.md says "If one tug or tap frees
  several, they're all spared, as far as 60 allows."
- **What it did.** The scrap of 270 cells was gone by the end of that flick, from the save too. This is
  slight, and came up once in 24,000 random strokes.

### For the owner to decide

- **Should a tap beat stubborn paste?** README.md asks this too. With only (246, 155) to (249, 155) of
  board 2's Herbal stuck, a tap on their ring lifts nothing, though the ticket says that the speck comes
  off. It's common: paste held some or all of the speck in 29% of 5,284 taps on the six random boards,
  counting repeats on the same speck.
- **May a notice cover the rings?** In a window of 320 by 320, the one that says to tap them hides over
  half of the board for 12 seconds, unless it's closed. A tap on a ring under it does nothing. The same
  ring could be tapped at 667 by 375, 800 by 390 and 390 by 800.
