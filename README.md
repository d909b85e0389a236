# Circles on the Soup

A bowl of broth with golden circles of oil on it, drawn on a canvas. Herd them into one great lens, or slice them into hundreds, while scallion rings and sesame seeds drift into rafts.

It's written in Stet, whose pages are experimental. It has only been tried in Chromium.

    stet run --watch    # serves the page, and needs Node 22.15 or later
    stet test           # the page tests need Chromium, and --scripts needs Python 3.10 too
    stet prove
    stet release        # writes the site to site/dist

## How to play

Pick a tool, and drag in the bowl with a mouse or with several fingers.

| Key | Tool | What it does |
|-|-|-|
| 1 | Chopstick | Tows the first circle that it touches. Press that against another until they join. It never parts one. In an order, you can also tap two circles to join them. |
| 2 | Knife | Sweep through a circle, and it pinches in two. |
| 3 | Spoon | Stir in circles to gather the oil, or whisk to tear it. |
| 4 | Oil | Swells the circle under it at once, or drizzles new ones. |
| 5, 6 | Scallion, Sesame | Each kind rafts with its own, shuns the other, and ends up at the rim. |

S swirls the bowl, Z takes back or calls off a move in an order, and ? shows the help. The bowl opens no context menu. Without a pointer, tab to the bowl, move with the arrow keys and hold Space. The card of house specials has five things to try for. Its stamps are kept in your browser, but a reload loses the bowl.

The smallest window is 320 by 256. From there up, your bowl and an order's are at least 200 pixels wide and fit whole in the window. You may have to scroll down to the tools and the card, but never sideways. A window that's under 568 wide, and wider than it's tall, leaves out the title.

If the browser resets its graphics, the bowl is drawn again within a second of their coming back. The soup plays on meanwhile.

In a high-contrast theme, units, shares and halos take the theme's colors, and the chosen tool has them reversed. The soup keeps its own.

A circle that's pushed head on clings to the held one, so a firm, straight push ends in a join. One that's only brushed, or that you back away from, is let go. A very small circle can still get away from a flick, and two small ones can miss or pass each other when fingers cross at speed.

Only the knife, the spoon or a swirl can part a circle. Under chopsticks alone, however many and however fast, a circle may flatten, be shoved along or slip aside, but it stays whole.

There's a limit. While a knife or a spoon is down, a cut is being made or a swirl is working up, which takes under two seconds, any circle that's drawn thin can tear, even if a chopstick drew it so. That goes on afterwards, so that whisked currents can finish their work, until a chopstick is in the bowl with none of those at work. From then on nothing tears until one of them is used again. A fresh bowl's slow turning isn't a swirl, and in an order, a knife that's only being aimed isn't at work.

After Fresh bowl, Undo brings back the last bowl for six seconds. It keeps one bowl only, so if the new one is touched and then replaced too, the first is gone.

A bowl holds up to 2,400 units of oil, 500 circles, 80 rings and 220 seeds. A circle of one unit can't be cut, and the knife does nothing once there are 500.

A garnish is at the rim if it touches the wall, or is in a raft of its own kind that does. Touching is a gap of less than 3, in a bowl of radius 400, and a seed doesn't link two rings. Spring wreath counts the rings that are at the rim.

In a fresh bowl that's left alone, even after more pinches, every garnish reaches the rim within three minutes. Once the broth is calm, pieces have about ten seconds to form rafts before they drift outward. One that's held up wades through, over the oil if there's no way round. A raft can shed a piece as it settles, and that piece finds its own way back.

A bowl can be too crowded for that once circles lie within a ring's width of the wall, since pieces may then be held behind them, wedged between them or left on top of the oil. A full bowl can hold back dozens: in eight that were tried, from 12 to 49 of the 300 pieces hadn't reached the rim after three minutes.

A held Z repeats, so it takes back move after move. With forced colors, the menu's gold stamp looks like any other.

## Orders

Orders opens a menu of puzzles in exact units. Each starts with some circles and wants others. There are six house orders, and last comes Chef's choice, which is drawn anew each time. That starts with four to seven circles and wants two to four, each of 5 to 120 units, with equal totals and a par of at least 3. Joining everything and cutting it up is always over par, so it's never four circles into two.

A move is one join or one parting, whatever caused it, so it counts if a current or the wall presses two halves together again. Par is the fewest moves that can fill the order.

- **The bowl** starts with round circles, well apart on still broth, and each shows its units. There are no garnishes. Oil, Scallion and Sesame are off, and Chopstick replaces one that was chosen. Start again brings back the same circles, with no Undo.
- **The card** shows your moves, par and the wanted circles. Each circle in the bowl ticks off at most one of its size. If you serve the order at par, it says "At par" in place of the figure.
- **The chopstick taps,** as well as dragging. A tap is a press of under a third of a second that moves less than 20, by mouse, finger or Space. It picks the circle that's under it as it comes down, or else the nearest within 30 of its edge, the smaller if two are within 1 of a tie. The first tap marks a circle with a halo, and tapping that again, or the broth, clears it.
- **Tap a second circle,** and the two glide together and become one, which is one move. On still broth with up to ten circles lying apart, that takes three seconds at most, or five if others are in the way. Those may be nudged, but don't join. Both stay marked meanwhile. Tapping either calls it off as soon as you press, and other taps pick nothing. A pair that hasn't joined after eight seconds is let go.
- **Marks clear,** and a pair is let go, on a press that isn't a tap, another tool, Swirl, Take back, Start again or leaving the order, or if a marked circle parts or joins a third. Z clears them even when there's no move to take back. Nothing is ever marked in your own bowl.
- **A resting chopstick joins nothing,** however long it's held, nor as it's lifted. A press rests until it has moved 20 from where it came down. Until then it holds its circle, but stirs no broth. From then on it's a drag, which tows and presses even if it holds still. The limit: while a spoon, a cut, a swirl or another finger's drag is at work, circles may join, even the one that's rested on. And a current that was already running can join circles once the chopstick has left.
- **Taps join nothing else.** Other circles are kept from pressing together while a pair glides and for two seconds afterwards, and while chopsticks only rest or tap and for half a second afterwards. A drag ends that, though a pair that it interrupts is still eased apart. While a spoon is down, a cut is being made or a swirl is working up, a pair waits and nothing is kept apart. These times are the soup's, so they stretch on a machine that draws under 20 frames a second.
- **The knife aims.** Dragging lays a straight line, and stirs nothing. Each circle that it runs right through shows its two shares, and letting go cuts it into exactly the shares last shown. A single unit, or a circle that's already being cut, shows none. If a circle joins or tears first, its cut is dropped, though once it's being pinched it holds together until the cut is made. A stroke that's interrupted, as by leaving the window, cuts nothing. Arrows and Space aim too, and there an arrow starts slowly, so that a tap moves the line by very little.
- **Take back** (Z) undoes the last move and its count, right back to the start. Moves from one tick go back together. The circles return round and apart, about where they were. Tools are lifted, currents stop and films are full.
- **While a pair is gliding or a cut is being made,** Take back calls off all that's under way instead, and keeps every move already made. It's on then even at 0 moves, and sets the bowl out in the same way. A pair that's waiting to glide counts, but one halo doesn't, and nor does a drag or a knife that's only being aimed.
- **An order is served** when a tick ends with exactly the wanted circles. Its count and its card are then final, though you can still stir the bowl. Take back is off, and the card offers the next order. After Banquet or a Chef's choice, that's a new Chef's choice.
- **The menu** stamps each house order with your fewest moves, in gold at par, and counts the Chef's choices that you've served. One that's started again and served again counts once. These are kept in your browser, but a reload loses an order that's under way.
- **Your own bowl** waits, unmoving, until you press Back to my bowl. Starting an order lifts any tool that's in it, and an Undo on offer lapses. Orders earn no specials.

## The rules that it keeps

The soup moves in steps called ticks, 60 to the second. Under each rule, "proved" means that the compiler has shown it for every case, and "only tested" that it held in the cases that were tried.

All the proofs stop at the same places:

- **The controls are only tested.** The proofs cover what the soup does with the tools that are in it. They don't show that a press puts down the tool that you chose, that letting go lifts it, or that a button does its own job and nothing else.
- **So is what you see,** on the canvas and the cards, and the pace of the ticks. No test hears the sound.
- **So is measuring,** such as a circle's area, or whether two circles are pressed together.
- **No proof says that a tick ends, or that it never stops with an error.** Indexes, arithmetic and the like are checked as the page runs, wherever they aren't proved.

### In any bowl

**Oil comes in whole units, and joining or cutting keeps the total.**

- Proved: every circle has at least one unit, and they add up to what was poured. No tick lowers that total, or raises it unless the Oil tool is down. A join has exactly the oil of its two circles, and the two parts of a cut add up to the circle that was cut. A join, a cut or a pour leaves every other circle as it was.
- Only tested: that a cut shares the oil out by area.

**Two circles join only after being pressed together for long enough.** The film of broth between them has to drain first. Oil that's poured straight onto a circle has no film, and swells it at once.

- Proved: a film drains by one step of 45 in each tick that its circles are pressed together, and refills by one in any other. While an order's circles are all being kept apart, none counts as pressed. A new circle's films are full. No circle vanishes unless it's being pressed against another, and those two have been pressed for at least 45 ticks, which is three quarters of a second. Once a film has drained, one of its two circles is swallowed in that tick.

**The chopstick never parts a circle,** unless a knife, a spoon, a cut or a swirl is at work too.

- Proved: with none of those at work, nothing parts while a chopstick is down, or afterwards until one of them is used. In a bowl that only chopsticks have touched, the number of circles never rises.
- Only tested: that a pressed circle stays plump, that a firm push ends in a join, and that whisking still tears.

**An outline never crosses itself.**

- Checked for every new shape, by a check that's proved: two edges that aren't neighbors have no point in common. The page draws that outline, except that a small one that's nearly round is drawn as a true circle.
- Only tested: that no circle gets stuck when its next shape fails the check. A small loop is then snipped off, the edges are pushed back to their own sides, or a circle that covers under six units is made round again.

**Oil doesn't vanish or appear before your eyes.**

- Proved: unless a tick pours or joins, it changes the total area of the circles by a twentieth of the bowl's oil at most. Where two overlap, both count. That's 45 units a tick in a fresh bowl, so the proof alone wouldn't stop a small circle from shrinking away.
- Only tested: that each circle settles to the size that its oil calls for, and that a join keeps both circles in view. A circle whose shape would change too much goes part of the way or waits a tick, but keeps moving. One that's drawn too thin holds by a thread until it pulls itself round or can part. One that's bent round a bay of broth leaves the bay open. Only loops of up to three units are snipped off.
- The limit: if one circle has been driven deep into another, or through a thread of it, their join can hide a lobe or fill in a bay for a moment. That's rare, even with several fingers whisking.

**A bowl never holds more than 2,400 units, 500 circles, 80 rings or 220 seeds.**

- Proved: all four limits, for every bowl.
- Only tested: that the tools can fill a bowl right up to each.

### In your own bowl

**No garnish is lost or changes its kind.**

- Proved: every tick keeps each piece and its kind, and adds a ring or a seed only while that tool is down.
- Only tested: that the pieces stay inside the wall.

**No control adds or loses oil or garnishes, except through a tick, a fresh bowl or Undo.**

- Proved: nothing else changes a circle or a garnish in the bowl, so Swirl loses nothing. Fresh bowl sets aside all the circles and garnishes of a bowl that has been touched, and Undo brings back just what was set aside.
- Only tested: that playing in a bowl counts as touching it, and that no other button swaps the whole bowl for a new one or an earlier copy.

**A fresh bowl that's left alone keeps its 48 circles and 900 units, and every garnish ends up at the rim.**

- Proved: garnishes move neither the oil nor the broth, so they can't press two circles together.
- Only tested: that the circles stay apart by themselves, and that the garnishes arrive without jumping or resting on oil.

**Your own bowl comes back from an order with every circle and garnish.**

- Proved: starting an order, playing it and leaving it don't change or move any of them.
- Only tested: that Back to my bowl shows you that bowl, and not a new one.

### In an order

**An order's oil keeps its total.**

- Proved: its bowl always holds just the oil that it started with, and no garnishes. It moves by the same tick as any other, so the rules for any bowl hold there too. Start again and Take back aren't ticks, and set the circles out round at once.

**An order is served only with exactly the wanted circles, and never in fewer moves than par.**

- Proved: a tick serves the order exactly when it ends with the wanted circles, and later ticks leave the count alone. No joins and partings can fill an order in fewer moves than par, and it's never served with a lower count, even after Take back.
- Only tested: that nothing but a tick serves an order, that the count is of the very moves you made, and that par can be reached. Par is compared with a search of every move in small bowls.

**Take back calls off what's under way, or else undoes the last move.**

- Proved: while a pair is marked or a cut is being made, it leaves the units, the count and the moves that can be taken back as they were. Otherwise it brings back the units and the count that were last noted. Either way there are then no marks, no tools down, no cuts under way and full films. It's on just when the order isn't served and there's something to call off or undo, and while it's off, it only clears the marks.
- Only tested: that they're noted before each move, that the circles return about where they were, and that they then make no move by themselves.

**An aimed cut gives exactly its shares.**

- Proved: the two shares are each at least 1, and add up to the circle. A cut that's made leaves exactly the shares that it was given.
- Only tested: that those go by area and are the ones last shown, and that the cut does get made.

**A tapped join has just the oil that was tapped, and is one move.**

- Proved: at most two circles are marked, and each still has the oil that it had when it was tapped. When their film drains, they become one circle with exactly that oil and the marks clear. That adds one move, unless the order is already served. The proof leaves out a tick in which another film drains too, or a spoon, a cut or a swirl is at work.
- Only tested: that the two do meet and how soon, that no other circle joins meanwhile, what counts as a tap, which circle it picks, and that the controls clear the marks.

**Taps never part a circle.** A tap dips a chopstick, so the chopstick's rule covers it, with the same limit.

- Proved: nothing parts while a pair is marked, unless a spoon, a cut or a swirl is at work, and no tick both glides and parts. Nothing glides in your own bowl.

**A chopstick that only rests in a still bowl never costs a move.**

- Proved: while every tool in the soup is a resting chopstick, and no pair is marked, no cut is being made and no swirl is working up, a tick changes neither the circles' units nor the count.
- Only tested: that a press rests until it has moved 20, that nothing joins after it's lifted, and that a drag still joins.

**A Chef's choice keeps to its limits.**

- Proved: every draw is within the limits under Orders, and any way of serving it that goes through one great lens is over par.
- Only tested: that a draw which fits turns up soon, since it's tried again until one does.

**A stamp never gets worse.**

- Proved: recording a served order loses no stamp and makes none worse, and doesn't count a Chef's choice that's known to be a repeat.
- Only tested: that the page saves the stamps and keeps them, and that it knows a repeat.

### Everything else

The rest is only tested: that circles pull themselves round, quiver and pinch apart, the currents, how garnishes raft, what each special counts, that each can be reached, how the page fits each window, that it outlasts a graphics reset, and how it reads in high contrast. Those last two were forced through Chromium's DevTools. Some tests have up to ten hands play at random at the same time.

## The code

In site/src:

- rules/ has the oil, the films, the outlines and par, with their proofs.
- physics/ has shapes, tension, currents and garnishes.
- soup/ puts those together into a bowl that moves on a tick at a time. Start at `Soup.tick` and its claims. The controls reach it through sitting.stet.
- orders/ has the menu's orders, and an `Attempt` at one, with its knife, its taps and Take back.
- paint/ draws the bowl.
- The files at the top are the page, whose state is in meal.stet.

The page runs the very `Soup.tick` that the proofs are about. Your own bowls are in a `Sitting`, whose claim ties what they hold to a receipt, and the compiler checks that only a tick, a fresh bowl or Undo makes one, even in code that's added later. That rests on receipt.stet having just the one way to make it.

It uses Stet's look, icons, dialog, toasts, shortcuts and data table. It leaves out tooltips, since every button has its label and the chosen tool's hint always shows, and menus, since the menu of orders has columns and is a table in a dialog. It leaves out extra/undo, since Take back sets a bowl out afresh and has no redo. It also leaves out extra/gestures, which turns several fingers into one pan or pinch, whereas here each finger holds its own tool.
