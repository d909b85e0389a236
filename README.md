# Circles on the Soup

A bowl of broth with golden circles of oil on it, drawn on a canvas. Herd them into one great lens, or slice them into hundreds, while scallion rings and sesame seeds drift into rafts.

It's written in Stet, whose pages are experimental. It has only been tried in Chromium.

    stet run --watch    # serves the page, and needs Node 22.15 or later
    stet test           # the page tests need Chromium, and --scripts needs Python 3.10 too
    stet prove
    stet release        # writes the site to site/dist

## How to play

Pick a tool, and drag in the bowl with a mouse or with several fingers.

| Key | Tool | What it does |
|-|-|-|
| 1 | Chopstick | Tows the first circle that it touches. Press that against another until they join. It never parts one. In an order, you can also tap two circles to join them. |
| 2 | Knife | Sweep through a circle, and it pinches in two. |
| 3 | Spoon | Stir in circles to gather the oil, or whisk to tear it. |
| 4 | Oil | Swells the circle under it at once, or drizzles new ones. |
| 5, 6 | Scallion, Sesame | Each kind rafts with its own, shuns the other, and ends up at the rim. |

S swirls the bowl, Z takes back a move in an order, and ? shows the help. The bowl opens no context menu. Without a pointer, tab to the bowl, move with the arrow keys and hold Space. The card of house specials has five things to try for. Its stamps are kept in your browser, but a reload loses the bowl.

A circle that's pushed head on clings to the held one, so a firm, straight push ends in a join. One that's only brushed, or that you back away from, is let go. A very small circle can still get away from a flick, and two small ones can miss or pass each other when fingers cross at speed.

Only the knife, the spoon or a swirl can part a circle. Under chopsticks alone, however many and however fast, a circle may flatten, be shoved along or slip aside, but it stays whole.

There's a limit. While a knife or a spoon is down, a cut is being made or a swirl is working up, which takes under two seconds, any circle that's drawn thin can tear, even if a chopstick drew it so. That goes on afterwards, so that whisked currents can finish their work, until a chopstick is in the bowl with none of those at work. From then on nothing tears until one of them is used again. A fresh bowl's slow turning isn't a swirl, and in an order, a knife that's only being aimed isn't at work.

After Fresh bowl, Undo brings back the last bowl for six seconds. It keeps one bowl only, so if the new one is touched and then replaced too, the first is gone.

A bowl holds up to 2,400 units of oil, 500 circles, 80 rings and 220 seeds. A circle of one unit can't be cut, and the knife does nothing once there are 500.

A garnish is at the rim if it touches the wall, or is in a raft of its own kind that does. Touching is a gap of less than 3, in a bowl of radius 400, and a seed doesn't link two rings. Spring wreath counts the rings that are at the rim.

In a fresh bowl that's left alone, even after more pinches, every garnish reaches the rim within three minutes. Once the broth is calm, pieces have about ten seconds to form rafts before they drift outward. One that's held up wades through, over the oil if there's no way round. A raft can shed a piece as it settles, and that piece finds its own way back.

A bowl can be too crowded for that once circles lie within a ring's width of the wall, since a few pieces may then be held behind them, wedged between them or left on top of the oil.

## Orders

Orders opens a menu of puzzles in exact units. Each starts with some circles and wants others. There are six house orders, and last comes Chef's choice, which is drawn anew each time. That starts with four to seven circles and wants two to four, each of 5 to 120 units, with equal totals and a par of at least 3. Joining everything and cutting it up is always over par, so it's never four circles into two.

A move is one join or one parting, whatever caused it, so it counts if a current or the wall presses two halves together again. Par is the fewest moves that can fill the order.

- **The bowl** starts with round circles, well apart on still broth, and each shows its units. There are no garnishes. Oil, Scallion and Sesame are off, and Chopstick replaces one that was chosen. Start again brings back the same circles, with no Undo.
- **The card** shows your moves, par and the wanted circles. Each circle in the bowl ticks off at most one of its size. If you serve the order at par, it says "At par" in place of the figure.
- **The chopstick taps,** as well as dragging. A tap is a press of under a third of a second that moves less than 20, by mouse, finger or Space. It picks the circle that's under it as it comes down, or else the nearest within 30 of its edge, the smaller if two are within 1 of a tie. The first tap marks a circle with a halo, and tapping that again, or the broth, clears it.
- **Tap a second circle,** and the two glide together and become one, which is one move. On still broth with up to ten circles lying apart, that takes three seconds at most, or five if others are in the way. Those may be nudged, but don't join. Both stay marked meanwhile. Tapping either calls it off as soon as you press, and other taps pick nothing. A pair that hasn't joined after eight seconds is let go.
- **Marks clear,** and a pair is let go, on a press that isn't a tap, another tool, Swirl, Take back, Start again or leaving the order, or if a marked circle parts or joins a third. Z clears them even when there's no move to take back. Nothing is ever marked in your own bowl.
- **Taps join nothing else.** Other circles are kept from pressing together while a pair glides, for two seconds afterwards, and for half a second after any tap. A drag ends that, though a pair that it interrupts is still eased apart. While a spoon is down, a cut is being made or a swirl is working up, a pair waits and nothing is kept apart. These times are the soup's, so they stretch on a machine that draws under 20 frames a second.
- **The knife aims.** Dragging lays a straight line, and stirs nothing. Each circle that it runs right through shows its two shares, and letting go cuts it into exactly the shares last shown. A single unit, or a circle that's already being cut, shows none. If a circle joins or tears first, its cut is dropped, though once it's being pinched it holds together until the cut is made. A stroke that's interrupted, as by leaving the window, cuts nothing. Arrows and Space aim too, and there an arrow starts slowly, so that a tap moves the line by very little.
- **Take back** (Z) undoes the last move and its count, right back to the start. Moves from one tick go back together. The circles return round and apart, about where they were. Tools are lifted, cuts under way are dropped, currents stop and films are full.
- **An order is served** when a tick ends with exactly the wanted circles. Its count and its card are then final, though you can still stir the bowl. Take back is off, and the card offers the next order. After Banquet or a Chef's choice, that's a new Chef's choice.
- **The menu** stamps each house order with your fewest moves, in gold at par, and counts the Chef's choices that you've served. One that's started again and served again counts once. These are kept in your browser, but a reload loses an order that's under way.
- **Your own bowl** waits, unmoving, until you press Back to my bowl. Starting an order lifts any tool that's in it, and an Undo on offer lapses. Orders earn no specials.

## The rules that it keeps

**Oil comes in whole units, and joining or cutting keeps the total.** This is proved. Every drop has at least one unit, and the drops always add up to what was poured. No tick lowers that total, and none raises it unless an Oil tool is down. A joined drop has exactly the oil of the two that made it, and the two parts of a cut one have exactly its oil. A join, a cut or a pour leaves every other drop as it was. That a cut shares the oil out by area, that a drop settles to the area that its oil calls for, that a join keeps both drops in view, and that letting go lifts the Oil tool, are only tested.

**The chopstick never parts a circle.** It's proved that no drop parts in a tick that starts with a chopstick down, and with no knife or spoon down, no cut under way and no swirl. Nor does any in the ticks that follow, until one of those is at work. It's also proved that the number of circles never rises in a fresh bowl or an order's, for as long as only chopsticks are dipped, moved and lifted. That the page dips the tool that you chose, that whisking still tears, that a pressed circle stays plump, and that a firm push ends in a join, are only tested.

**A tapped join has just the oil that was tapped, and is one move.** It's proved that at most two circles are marked, and that each is in the bowl with the oil that it had when it was tapped. It's proved that when their film drains, in a tick when no other does and nothing can tear, they become one circle with exactly that oil, the count rises by one unless the order has been served, and the marks clear. That no other film drains meanwhile, that they do meet and how soon, what counts as a tap, which circle it picks, and that the controls clear the marks, are only tested.

**Taps never part a circle.** A tap is a chopstick in the soup, so the chopstick's rule covers it, with the same limit. It's also proved that nothing parts while a pair is marked unless a spoon, a cut or a swirl is at work, that no tick both glides and parts, and that nothing glides in your own bowl.

**Oil doesn't vanish or appear before your eyes.** The oil in view is the area that the drops cover, in units. Except in a tick that pours or joins, it changes by a twentieth of the bowl's oil at most, with any number of hands or circles. Every new shape is checked against that, and it's proved that no tick gets round the check. A drop whose next shape would change too much goes part of the way there, or waits a tick. The proof adds up each drop's own area, so where two overlap it counts both. Measuring an area is only tested, and so is that the drops keep moving.

A drop that's drawn too thin holds together by a thread until it pulls itself round or can part, and a parting shares its oil out by area. Where its edges meet across broth, they rest against each other and the bay stays open until the drop pulls itself round. Only loops of up to three units are snipped off. All of that is only tested.

A join is the limit. Two drops that graze round a bay leave it open as they join. But if one has been driven deep into the other, or right through a thread of it, their join can hide a lobe or fill in a bay, until the drop regains its area a moment later. That's rare, even with several fingers whisking.

**Two drops merge only after being pressed together for long enough.** It's proved that no drop vanishes in a tick unless that tick reports it as pressed against another, and that pair has been reported as pressed on at least 45 ticks. A new drop starts with full films. Each tick drains a pressed pair's film by one step of 45 and refills every other by one, so a pause loses some of the progress. A join is refused unless the film between those two drops has drained, and once it has, they don't both outlast the tick.

That proof stops at the report. Deciding which drops are pressed is physics, and is only tested, against a plain measure of the gap between them. So is the page's pace of 60 ticks a second, which makes 45 of them three quarters of a second. Oil that's poured straight onto a drop has no film to drain, so it swells that drop at once.

**An outline never crosses itself.** This is checked for every new shape, and the check is proved: in any outline, two edges that aren't neighbors have no point in common. The physics can propose a tangled shape, and then a small loop is snipped off, the edges are pushed back to their own sides, or a drop that covers under six units is made round again. That this leaves no drop stuck is only tested. The page draws the checked outline edge for edge, except that a small drop that's nearly round is drawn as a circle. No proof covers the drawing.

**A bowl never holds more than 2,400 units, 500 circles, 80 rings or 220 seeds.** This is proved of every bowl. That the tools can fill one right up to each limit is only tested.

**No garnish is lost or changes its kind.** This is proved of every tick, and so is that a tick adds a ring or a seed only while that tool is down. That the pieces stay inside the wall is only tested.

**No control adds or loses oil or garnishes, except through a tick, a fresh bowl or Undo.** It's proved that any other code that changes your own bowl, including code that's added later, leaves every drop and every piece exactly as it was. So Swirl loses nothing. It's also proved that Fresh bowl keeps all the drops and pieces of a bowl that has been touched, and that Undo brings back just those. Which button does which is only tested. So is that no handler puts back an earlier copy of the page's whole state, for which a test tries every button.

**A fresh bowl that's left alone keeps its 48 circles and 900 units, and every garnish ends up at the rim.** It's proved that moving the garnishes leaves the oil and the currents exactly as they were. That the circles stay apart by themselves, and that the garnishes arrive without jumping or resting on oil, are only tested.

**An order is served only with exactly the wanted circles, and never in fewer moves than par.** This is proved. A tick serves it if and only if it ends with just those circles, and later ticks leave the count alone. The count is always that of some run of joins and partings from the starting circles, even after Take back, and no such run fills the order in fewer moves than par. That par can be reached, and that the count is that of the very moves you made, are only tested. Par is compared with a search of every move in small bowls.

**An order's oil keeps its total.** It's proved that its bowl always holds just the oil that it started with and no garnishes, and that it moves by the same tick as any other, so the rules above for joins, outlines and oil in view hold there too. Start again and Take back aren't ticks, and set the circles out round at once. It's proved that Take back brings back the units and the count that were last noted, with no tools, no cuts and full films. That they're noted before each move, that the circles are about where they were, and that they then make no move by themselves, are only tested.

**An aimed cut gives exactly its shares.** It's proved that the two shares are each at least 1 and add up to the circle, and that a cut which parts a circle leaves exactly the shares that it was given. That those go by area, that they're the ones last shown, and that the cut does get made, are only tested.

**Your own bowl comes back with every circle and garnish.** It's proved that nothing done during an order changes any of its drops or pieces, or where they are, and nor does starting or leaving one.

**A Chef's choice keeps to its limits, and a stamp never gets worse.** Both are proved, and so is that any way of serving a Chef's choice that goes through one great lens is over par. A draw is tried again until it fits, and that one soon does is only tested. It's proved that a serving which is marked as a repeat isn't counted. Marking it, saving the stamps, making them gold, saying At par and ticking off the card are only tested.

The page runs the very `Soup.tick` that these proofs are about. Your own bowls are in a `Sitting`, whose claim ties what they hold to a receipt, and the compiler checks that only a tick, a serving or Undo makes one. That rests on receipt.stet having just the one way to make it.

No proof says that a tick ends, or that it never panics. Indexes, arithmetic and `require` lines are checked at run time wherever they aren't proved. So is that a chopstick's drop, or a gliding one, is still in the bowl.

Everything else is only tested: that drops pull themselves round, quiver and pinch apart, the currents, how garnishes raft, what each special counts, that each can be reached, and the page's controls and figures. Some tests have up to ten hands play at random at the same time. No test hears the sound.

## The code

In site/src:

- rules/ has the oil, the films, the outlines and par, with their proofs.
- physics/ has shapes, tension, currents and garnishes.
- soup/ puts those together into a bowl that moves on a tick at a time. Start at `Soup.tick` and its claims. The controls reach it through sitting.stet.
- orders/ has the menu's orders, and an `Attempt` at one, with its knife, its taps and Take back.
- paint/ draws the bowl.
- The files at the top are the page, whose state is in meal.stet.

It uses Stet's look, icons, dialog, toasts, shortcuts and data table. It leaves out tooltips, since every button has its label and the chosen tool's hint always shows, and menus, since the menu of orders has columns and is a table in a dialog. It leaves out extra/undo, since Take back sets a bowl out afresh and has no redo. It also leaves out extra/gestures, which turns several fingers into one pan or pinch, whereas here each finger holds its own tool.
