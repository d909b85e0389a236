# Reviews

## 2027-01-08, of 6850613

One bug was found, in the layout. None was found in the oil, the moves, par or the stamps.

### Bugs

**1. In a small window that's wider than it's tall, the bowl shrinks to almost nothing.**

- Input: open the page in a window of 412 by 380, as in half of a phone's split screen. Then press Orders, and Company.
- The right answer: a bowl that's large enough to play in, with units that can be read. The page is meant for phones, and at 412 by 420 your own bowl is 286 pixels wide.
- What it did: your own bowl is 62 pixels wide. The order's is 30, and its "20" and "30" are printed over each other. The buttons keep their full size, and no scrolling helps.
- At 360 by 320, the two bowls are 36 and 4 pixels wide. At 320 by 256, which is a window of 1280 by 1024 zoomed to 400%, your own is 16 and the order has no bowl at all.

### For the owner to decide

README.md allows each of these, but a player could lose something by it.

1. **A pair that Swirl lets go can still join.** In Company, tap the 20 and the 30, and press S 1.4 seconds later. The halos go at 0 moves, but within 0.4 seconds it's "Served in 1 move". Pressing S at 1.3 seconds does stop them, and a swirl without the taps doesn't join them.
2. **So can a pair that a long press lets go.** Tap the same two, and 0.9 seconds later press the 30 and hold still for a second. The halos go at once, but the order is served. A press of 0.8 seconds stops them. Likewise in Three friends, join the 10 and the 20, take that back, and hold the 20 still for 1.1 seconds. They join again, for a move, with no push. A join that serves an order can't be taken back.
3. **Swirl during a drag can part a circle.** One circle was dragged through another in a second, in 200 Chef's choices. With S pressed a third of the way along, a circle parted in 3 of them, and without it in none.
4. **Taps stretch on a slow machine.** At 10 frames a second, a press of 0.6 seconds is a tap, and Company's pair takes 3.2 seconds to join.

These were seen too, but an earlier ticket chose to keep them.

- A reload loses your own bowl and any order that's under way, with no warning.
- One stray click in the bowl between two presses of Fresh bowl loses the first bowl for good.
- In eight bowls that were filled with oil and garnishes, from 12 to 49 of the 300 pieces hadn't reached the rim after three minutes. README.md calls that "a few".

### What was tried

In Chromium: windows from 320 by 256 to 1280 by 800, calling off a pair, Take back, Next, Fresh bowl twice and then Undo, an order during an Undo, a reload, two tabs, full storage and random clicks.

In the soup itself, by throwaway tests, all without a fault:

- 7,200 tapped joins and aimed cuts, one after another, in Chef's choices. None made an extra move.
- 1,700 tapped joins during or after a swirl, or among 20 to 60 circles and more. Each had just its pair's oil, for one move.
- 2,500 taps that slid by 19, beside other circles or during a cut or a swirl, and 900 cuts at the wall or in a current.
- Take back from 150 circles right to the start, and 150 orders that three fingers played at random.
- 600 fresh bowls left for 15 seconds, and 150 for three minutes, some with more pinches. All kept their 48 circles, and in the 150 every garnish reached the rim.
- 6,400 ticks with a join, under three spoons. None changed the oil in view by more than 9 units, so README.md's hidden lobe wasn't seen.

Five slips were planted in a copy, and `stet prove` passed with all of them, though a test caught each. They were: an order's chopstick dips a spoon, Swirl serves the order, Back to my bowl serves a new bowl, the stamps are wiped after each serving, and playing in a bowl doesn't count as touching it.

No real phone or other browser was tried, and nor was the sound.

## 2027-01-08, second review, of 90b0839

Two more bugs were found, both in what's drawn. None was found in the oil, the moves, par or the stamps. The code hasn't changed since the first review, so its bug is still open.

### Bugs

**1. After the browser resets its graphics, the bowl is gone and doesn't come back.**

- Input: open the page in a window of 1280 by 800, and have Chromium restart its graphics process, by the DevTools command `Browser.crashGpuProcess`. That stands in for a graphics driver that resets, or a phone that takes back a hidden tab's graphics memory. The canvas gets `contextlost`, and then `contextrestored`.
- The right answer: the bowl is drawn again as it was. The browser has given the canvas back, and the soup is still running.
- What it did: 30 seconds later there's only the blue cloth, with no bowl, no broth and no message. A few circles at most are drawn, in the wrong places. In Banquet, the six figures float on nothing.
- Fresh bowl, an order, Start again and Back to my bowl don't mend it. Resizing the window does, but a player is likelier to reload, which loses their bowl or their order.
- It happened in all four tries, with the canvas accelerated and without, and at a phone's 390 by 750.

**2. In a high-contrast theme, the units on an order's circles can't be read.**

- Input: turn on forced colors, as Windows' contrast themes do. Here that was DevTools' emulation of `forced-colors: active`, at 1280 by 800. Then press Orders, and Banquet.
- The right answer: 9, 14, 22, 31, 38 and 46. README.md says that each circle shows its units, and an order can't be worked out without them.
- What it did: each figure is a thick blot with its holes filled in, black in a light theme and white in a dark one. The 9 could be a 0 or an 8, and the 38 and the 46 can't be made out. The card's figures stay sharp.

### For the owner to decide

README.md allows each of these, but a player could lose something by it.

1. **Holding Z takes back move after move, and there's no redo.** After three joins in Banquet, one press of Z that lasted for five of the key's repeats left 0 moves.
2. **Take back can't cancel just the move that's under way.** In Three friends, join the 10 and the 40. Then tap the 20 and the 50 and press Z as they glide, or cut the 30 and press Z before it has parted. That stops the mistake, but undoes the good join too. If the cut is the order's first move, as in Halves, Z does nothing and the cut is made.
3. **Neither Escape nor another tool calls off a knife that's being aimed.** In Banquet, lay a line through the 9 and the 31, press 1 and Escape, and let go. Both are cut, for two moves, though Chopstick is now the chosen tool.
4. **The wall can undo a cut on still broth.** A lone 450 that lay against the wall was cut into 396 and 54, which joined again, for two moves. That was one of about 1,300 cuts at the wall.

### What was tried

In Chromium, with real input events, all without another fault:

- Help opened in the middle of a pour, by mouse, finger and Space, and a knife that's let go outside the bowl.
- An order served in 15 more windows, from 568 by 280 to 1920 by 950, and a default font of 24 pixels. A double click on Back to my bowl in 23 windows never cleared the bowl, though Fresh bowl can come to lie under it.
- Storage that's blocked, cut short or names an unknown order, and Undo by the keyboard.
- The sound, by counting its notes. A join plays one, and none once Sound is off. Nobody listened to it.
- A bowl left for 56 minutes on a quickened clock. It kept its 48 circles, and its memory didn't grow. From about 33 minutes on, a frame took about three times the work, though not enough to slow the soup here.
- A bowl with all 2,400 units, 500 circles and 300 garnishes. It drew 11 to 19 frames a second without a graphics card, and 300 circles cut from a fresh bowl drew 58.

In the soup itself, by throwaway tests that watched for some seconds afterwards:

- About 7,000 aimed cuts: of lone circles from 2 to 450 units, just after a join, beside a close neighbor, and four in a row. Only the one above made an extra move.
- 1,500 sweeps of the knife through circles of 3 to 2,400 units, at all speeds. Each left just two.
- 72 fresh bowls with up to all 300 garnishes sprinkled in. Every piece was at the rim after three minutes, and after six.
- 96 bowls and orders that three fingers played at random for 83 seconds, at times far outside the bowl. None panicked, or left a cut unfinished or a circle out of shape.

No real phone, contrast theme, screen reader or other browser was tried.
