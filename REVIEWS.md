# Reviews

## 2027-01-09, at da1a49e

**Tried in Chromium,** on the built site: about 1,000 random strokes with a mouse and a finger, among
resizes, reloads, canceled touches and the album. After each, a separate model checked the saved
cells, the percentages and the twelve fates. Also two windows that let go at the same moment, blocked
storage, odd addresses, the keys around each dialog, a second finger, and the browser's zoom.

**Tried in the rules:** six boards peeled bare at random, in about 17,000 strokes and taps, with the
desk and the album saved and read back along the way. No panic, lost work or broken proved rule turned
up. No other browser was tried, and no real phone.

### Bugs

**1. In a few zoomed windows, a press lands as much as 53 pixels from the pointer.**

- **Input.** Set Chromium's zoom to 110%, and size the window so that the page has 1366 by 550 of the
  screen's pixels. On board 2, the Herbal is all gone but for (20, 20) and (360, 250). Click the middle
  of the first ring, which is drawn at (440, 114) in CSS pixels.
- **Right answer.** The speck comes off. TICKET.md says that a tap is a press "inside a ring, as it's
  drawn", and that it works "in a window of any size".
- **What it did.** Nothing came off, and the advice said "Scrape across the page". A click at (393, 92),
  which is 53 pixels away and outside every ring, picked the speck off.
- **Where else.** At 200%, it's 52 pixels out at 1920 by 999, and 16 at 1519 by 1200. It was right at
  1366 by 549 (110%), and at 1920 by 998, 1920 by 1000 and 1520 by 1200 (200%).

**2. On a full desk, one tug sweeps away a scrap that it has itself just freed.**

- **Input.** Board 2, in a window of 1280 by 780. Columns 200 to 379 of the Herbal's first 240 rows are
  gone, as 60 scraps of 720 cells. With the mouse, flick from (260, 166) to (300, 166), which leaves a
  flap of 270 cells. Then flick once from (280, 101) to (280, 776). That cuts the flap loose, and frees
  a strip of 1,691 cells.
- **Right answer.** Both new scraps stay, and two of 720 go. README.md says "If one tug or tap frees
  several, they're all spared, as far as 60 allows."
- **What it did.** The scrap of 270 cells was gone by the end of that flick, from the save too. This is
  slight, and came up once in 24,000 random strokes.

### For the owner to decide

- **Should a tap beat stubborn paste?** README.md asks this too. With only (246, 155) to (249, 155) of
  board 2's Herbal stuck, a tap on their ring lifts nothing, though the ticket says that the speck comes
  off. It's common: paste held some or all of the speck in 29% of 5,284 taps on the six random boards,
  counting repeats on the same speck.
- **May a notice cover the rings?** In a window of 320 by 320, the one that says to tap them hides over
  half of the board for 12 seconds, unless it's closed. A tap on a ring under it does nothing. The same
  ring could be tapped at 667 by 375, 800 by 390 and 390 by 800.

## 2027-01-09, a second review, at 901459a

This looked where the first didn't. The program hasn't changed since, so the bugs above still stand.

**Tried in Chromium,** on the built site: a killed browser and what's done just after it, a tab closed
in the middle of a pull, full storage with two windows, Back and Forward between boards, saves from the
builds at 1cd987d and 56e5f7c, a double click and a held Enter on "New board", a spoiled choice of
sound, forced colors, very wide screens, and the bars in 104 sizes of window with a full ledger.

**Tried in the rules:** the openings of 40,000 boards, which all had every roundel stuck, one loose
corner and two scraps. Also small movements after taking hold of a flap by its fold, on 100 boards.
No panic turned up. No other browser was tried, and no real phone or wide screen, only emulated ones.

### Bugs

**1. Take a flap by its fold, and a twitch of 2 pixels peels over a thousand cells.**

- **Input.** Open `?board=2` in a window of 1280 by 780, with nothing saved. Press at (398, 121), which
  is at the top end of the loose corner's fold. Move the mouse 2 pixels up, and let go.
- **Right answer.** Next to nothing comes up, since the hand has hardly moved. The same 2 pixels from
  the flap's tip, at (440, 231), lift no cell, and 5 pixels straight along the pull lift 43. The
  creatures are meant to reward a careful hand, and no hand is steadier than this.
- **What it did.** The whole fold swung round, and 1,508 cells came up, which is more than a roundel
  has. That was saved, and can't be undone. A move of 1 pixel lifted 840.
- **Where else.** At 390 by 800, a touch at (84, 271) that slides 4 pixels up lifted 2,600. In the rules,
  of the presses within 30 pixels of that fold that took the flap, 1% lifted over 500 cells with a move
  of 2 pixels, and 5% with a move of 5. With the corner first pulled further, a move of 3 pixels freed
  the flap and tore a creature, on 5 of 100 boards. That tearing was seen only in the rules.

**2. After a crash, a stroke made while the page is opening loses saved work for good.**

- **Input.** Open `?board=2` at 1280 by 780 in a new profile, and wait 7 seconds. Flick from x = 260 to
  x = 1160 at each of y = 306, 346, 386, 426 and 466, which takes the Herbal from 9% to 16%. Wait 4
  seconds, and kill the browser. Start it again and open the plain address. 0.9 seconds later, drag
  from (1020, 206) to (260, 206).
- **Right answer.** The five strips are back, whether or not the new stroke counts. README.md says that
  "a save outlasts a browser that's killed two seconds later".
- **What it did.** The board had the new strip and none of the five, with the Herbal at 12%. There was
  no notice, and a reload didn't bring them back.
- **How likely.** It needs a stroke before the board is first seen, or just as it is. Strokes at 0.3 to
  1.2 seconds lost the work, and one at 1.6 didn't. With the processor slowed four times, it was lost
  as late as 4.5 seconds. With no stroke, or only a click, all five came back.

**3. In a window over 4,096 pixels wide at double density, the picture and the pointer disagree.**

- **Input.** A window of 5120 by 1440 with a device pixel ratio of 2, as across two 5K screens. On board
  2, the Herbal is all gone but for (20, 20) and (360, 250). Click the middle of the first ring, which
  is drawn at (2311, 226).
- **Right answer.** The speck comes off. TICKET.md says that a tap works "in a window of any size".
- **What it did.** Nothing came off, and a click at (1848, 225), 463 pixels away, picked it. The whole
  picture is stretched sideways by a quarter.
- **Where else.** It's 121 pixels out at 4400 by 1200. It was right at 4096 by 1440, and at 7680 by
  2160 with a ratio of 1.

### For the owner to decide

- **With the storage full, may a second window undo the first's work?** Fill the storage, and tear five
  strips off board 2. The page says that it can't save, and shows the Herbal at 16%. Open a second
  window, which shows the old 9%, and move a scrap there. That does get saved, and the first window
  goes back to 9% with no further notice.
