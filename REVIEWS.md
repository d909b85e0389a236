# Reviews

## 2027-01-08, of 6850613

One bug was found, in the layout. None was found in the oil, the moves, par or the stamps.

### Bugs

**1. In a small window that's wider than it's tall, the bowl shrinks to almost nothing.**

- Input: open the page in a window of 412 by 380, as in half of a phone's split screen. Then press Orders, and Company.
- The right answer: a bowl that's large enough to play in, with units that can be read. The page is meant for phones, and at 412 by 420 your own bowl is 286 pixels wide.
- What it did: your own bowl is 62 pixels wide. The order's is 30, and its "20" and "30" are printed over each other. The buttons keep their full size, and no scrolling helps.
- At 360 by 320, the two bowls are 36 and 4 pixels wide. At 320 by 256, which is a window of 1280 by 1024 zoomed to 400%, your own is 16 and the order has no bowl at all.

### For the owner to decide

README.md allows each of these, but a player could lose something by it.

1. **A pair that Swirl lets go can still join.** In Company, tap the 20 and the 30, and press S 1.4 seconds later. The halos go at 0 moves, but within 0.4 seconds it's "Served in 1 move". Pressing S at 1.3 seconds does stop them, and a swirl without the taps doesn't join them.
2. **So can a pair that a long press lets go.** Tap the same two, and 0.9 seconds later press the 30 and hold still for a second. The halos go at once, but the order is served. A press of 0.8 seconds stops them. Likewise in Three friends, join the 10 and the 20, take that back, and hold the 20 still for 1.1 seconds. They join again, for a move, with no push. A join that serves an order can't be taken back.
3. **Swirl during a drag can part a circle.** One circle was dragged through another in a second, in 200 Chef's choices. With S pressed a third of the way along, a circle parted in 3 of them, and without it in none.
4. **Taps stretch on a slow machine.** At 10 frames a second, a press of 0.6 seconds is a tap, and Company's pair takes 3.2 seconds to join.

These were seen too, but an earlier ticket chose to keep them.

- A reload loses your own bowl and any order that's under way, with no warning.
- One stray click in the bowl between two presses of Fresh bowl loses the first bowl for good.
- In eight bowls that were filled with oil and garnishes, from 12 to 49 of the 300 pieces hadn't reached the rim after three minutes. README.md calls that "a few".

### What was tried

In Chromium: windows from 320 by 256 to 1280 by 800, calling off a pair, Take back, Next, Fresh bowl twice and then Undo, an order during an Undo, a reload, two tabs, full storage and random clicks.

In the soup itself, by throwaway tests, all without a fault:

- 7,200 tapped joins and aimed cuts, one after another, in Chef's choices. None made an extra move.
- 1,700 tapped joins during or after a swirl, or among 20 to 60 circles and more. Each had just its pair's oil, for one move.
- 2,500 taps that slid by 19, beside other circles or during a cut or a swirl, and 900 cuts at the wall or in a current.
- Take back from 150 circles right to the start, and 150 orders that three fingers played at random.
- 600 fresh bowls left for 15 seconds, and 150 for three minutes, some with more pinches. All kept their 48 circles, and in the 150 every garnish reached the rim.
- 6,400 ticks with a join, under three spoons. None changed the oil in view by more than 9 units, so README.md's hidden lobe wasn't seen.

Five slips were planted in a copy, and `stet prove` passed with all of them, though a test caught each. They were: an order's chopstick dips a spoon, Swirl serves the order, Back to my bowl serves a new bowl, the stamps are wiped after each serving, and playing in a bowl doesn't count as touching it.

No real phone or other browser was tried, and nor was the sound.
