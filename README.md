# Circles on the Soup

This web page is a bowl of broth with golden circles of oil on it. You can herd them into one great lens or slice them into hundreds, while scallion rings and sesame seeds drift into rafts. It also has puzzles, called orders, in which you join and cut circles to exact sizes.

It's written in Stet, whose pages are experimental, and it has only been tried in Chromium.

## A first game

With Stet and Node 22.15 or later, serve the page from this folder:

    stet run --watch

1. Open http://127.0.0.1:8080. You see your own bowl, with 48 circles and 900 units of oil.
2. Press **Orders**, and then **Company**. The bowl now holds a 20 and a 30, and the card wants a 50.
3. Click the 20, which gets a halo, and then click the 30.
4. The two glide together and join. The card reads "Served in 1 move" and "At par".

**Next: Halves** starts the next order, and **Back to my bowl** returns to your own.

## How to play

Pick a tool, and drag in the bowl with a mouse or with several fingers.

| Key | Tool | What it does |
|-|-|-|
| 1 | Chopstick | It tows the first circle that it touches. Press that against another until they join. In an order, you can also tap two circles. |
| 2 | Knife | Sweep through a circle, and it pinches in two. In an order, lay a line and let go. |
| 3 | Spoon | Stir in circles to gather the oil, or whisk to tear it. |
| 4 | Oil | It swells the circle under it, or drizzles new ones. |
| 5, 6 | Scallion, Sesame | Each kind rafts with its own, shuns the other, and ends up at the rim. |

S swirls the bowl, Z is Take back in an order, and ? shows the help. Without a pointer, tab to the bowl, move with the arrow keys and hold Space. The card of house specials has five things to try for in your own bowl.

## What's proved and what's only tested

"Proved" means that the compiler has shown it for every case, and "only tested" that it held in the cases that were tried. The soup moves in steps called ticks, 60 to the second, and the page runs the very tick that the proofs are about.

The proofs cover what the soup does with the tools that are in it. That each control does its own job is only tested, and so are what you see, the pace of the ticks, and measuring, such as a circle's area or whether two are pressed together. No test hears the sound. No proof says that a tick ends, or that it never stops with an error.

### In any bowl

- **Oil keeps its total.** It's proved that circles hold whole units, at least one each, which add up to what was poured, and that only the Oil tool raises that. A join or a cut keeps exactly its circles' oil, and no join, cut or pour changes another circle. That a cut shares by area is only tested.
- **Circles join only when their film has drained.** It's proved that films drain and refill by the rule below, that no circle vanishes unless it's being pressed against another and those two have been pressed for at least 45 ticks, and that one of the two is swallowed as soon as their film has drained.
- **Chopsticks and taps part nothing.** That's proved, with the exceptions under Parting, so in a bowl that only chopsticks have touched the number of circles never rises. It's also proved that no tick both glides and parts. It's only tested that a pressed circle stays plump, that a firm push ends in a join, and that whisking tears.
- **An outline never crosses itself.** Every new shape goes through a check that's proved. It's only tested that a circle whose next shape fails doesn't get stuck.
- **Oil doesn't vanish or appear before your eyes.** It's proved that a tick with no pour or join changes the circles' total area, overlaps included, by a twentieth of the bowl's oil at most. That's 45 units in a fresh bowl, so it's only tested that each circle settles to its right size, and that a join keeps both in view.
- **A bowl never holds too much.** All four of its limits are proved. That the tools can reach each is only tested.

### In your own bowl

- **No garnish is lost or changes its kind.** That's proved of every tick, and so is that only its own tool adds one. That they stay inside the wall is only tested.
- **Only a tick, Fresh bowl or Undo changes a circle or a garnish.** That's proved, as is that Fresh bowl sets aside all of a bowl that has been touched, and Undo brings back just that. It's only tested that playing counts as touching, and that no other button swaps the whole bowl.
- **A fresh bowl that's left alone keeps its circles.** It's proved that garnishes move neither oil nor broth, and that nothing glides there. It's only tested that the circles stay apart, and that the garnishes reach the rim without jumping or resting on oil.
- **Your bowl is safe during an order.** It's proved that starting, playing and leaving one change no circle or garnish. That Back to my bowl shows that very bowl is only tested.

### In an order

- **Its bowl keeps the rules of any bowl.** It's proved to move by the same tick, and always to hold just its starting oil and no garnishes. Start again and Take back aren't ticks, and set the circles out round at once.
- **It's served only with the wanted circles, and never under par.** It's proved that a tick serves it exactly when it ends with those, that later ticks leave the count alone, that no moves can beat par, and that the count never does, even after Take back. It's only tested that nothing but a tick serves it, that the count is of the very moves you made, and that par can be reached.
- **Take back keeps the right circles.** It's proved that calling off keeps the units, the count and the moves that can be taken back, and that undoing brings back the units and count that were last noted. It's also proved when it's on, and that it then leaves no marks, tools, cuts or drained films. It's only tested that each move is noted, that the circles return about where they were, and that they then make no move by themselves.
- **An aimed cut gives exactly its shares.** That's proved, as is that each is at least 1 and they add up to the circle. It's only tested that they go by area and are the ones last shown, and that the cut does get made.
- **A tapped join has just the oil that was tapped.** It's proved that at most two circles are marked, that each keeps its oil, and that they then become one, for one move unless the order is already served. The proof leaves out a tick in which another film drains too, or a spoon, a cut or a swirl is at work. It's only tested that they meet and how soon, that no others join, what counts as a tap, what it picks, and that the controls clear the marks.
- **Resting costs no move.** That's proved while every tool in the soup is a resting chopstick, and no pair, cut or swirl is at work. It's also proved that while all the circles are kept apart, none counts as pressed. It's only tested when a rest becomes a drag, that nothing joins after the lift, and that a drag still joins.
- **A Chef's choice keeps to its limits.** Every draw's numbers of circles, sizes, totals and par are proved, and so is that serving it by way of one great lens is over par. That a draw which fits turns up soon is only tested.
- **A stamp never gets worse.** It's proved that recording an order loses or worsens none, and doesn't count a known repeat. It's only tested that the page saves them, and knows a repeat.

Everything else is only tested, including how circles round, quiver and pinch, the currents, the rafts, the specials, and how the page fits each window. A graphics reset and high contrast were forced through Chromium's DevTools. Some tests have up to ten hands play at random at once.

## The exact rules

Distances are for a bowl of radius 400. A swirl is at work while it works up, which takes under two seconds.

### The soup

- **Joining.** A film of broth lies between two circles. It drains by one step of 45 in each tick that they're pressed together, and refills by one in any other, so a join takes at least three quarters of a second. A new circle's films are full. Oil that's poured straight onto a circle has no film, and swells it at once.
- **Pushing.** A circle that's pushed head on clings to the held one, so a firm, straight push ends in a join. One that's only brushed, or that you back away from, is let go.
- **Parting.** Under chopsticks alone, however many and however fast, a circle stays whole. While a knife, a spoon, a cut or a swirl is at work, any circle that's drawn thin can tear, even if a chopstick drew it so. That goes on afterwards, so that whisked currents can finish, until a chopstick is down or a pair is marked with none of those at work. A fresh bowl's slow turning isn't a swirl, and a knife that's only being aimed isn't at work.
- **Shapes.** A circle whose shape would change too much goes part of the way or waits a tick. One that's drawn too thin holds by a thread, and one that's bent round a bay of broth leaves it open. If its edges would cross, a loop of up to three units is snipped off, the edges are pushed back, or a circle that covers under six units is made round again. A small one that's nearly round is drawn as a true circle.
- **Garnishes.** In a fresh bowl that's left alone, even after more pinches, every garnish reaches the rim within three minutes. Once the broth is calm, pieces have about ten seconds to form rafts before they drift outward. One that's held up wades through, over the oil if there's no way round, and one that a raft sheds finds its own way back.
- **The rim.** A garnish is at the rim, as Spring wreath counts it, if it touches the wall or is in a raft of its own kind that does. Touching is a gap of less than 3, and a seed doesn't link two rings.
- **Fresh bowl.** Undo brings back the last bowl for six seconds.

### Orders

- **Moves.** A move is one join or one parting, whatever caused it, so it counts if a current or the wall presses two halves together again. Par is the fewest moves that can fill the order.
- **The menu** has six house orders, and stamps each with your fewest moves, in gold at par. Last comes Chef's choice, with a count of those that you've served. One that's started again and served again counts once.
- **Chef's choice** is drawn anew each time. It starts with four to seven circles and wants two to four, each of 5 to 120 units, with equal totals and a par of at least 3. Joining everything and cutting it up is always over par, so it's never four circles into two.
- **The bowl** starts with round circles, well apart on still broth, and each shows its units. Oil, Scallion and Sesame are off, and Chopstick replaces one that was chosen. Start again brings back the same circles, with no Undo.
- **The card** shows your moves, par and the wanted circles. Each circle in the bowl ticks off at most one of its size.
- **Serving.** Once the bowl has exactly the wanted circles, the count and the card are final, though you can still stir. The card says "At par" in place of the figure if you made it, and offers the next order. After Banquet or a Chef's choice, that's a new Chef's choice.
- **A rest, a tap or a drag.** A chopstick's press, by mouse, finger or Space, rests until it has moved 20 from where it came down. It holds its circle meanwhile, but stirs no broth. A rest that's let go in under a third of a second is a tap. From 20 on it's a drag, which tows and presses even if it holds still.
- **Marking.** A tap picks the circle that's under it as it comes down, or else the nearest within 30 of its edge, and the smaller if two are within 1 of a tie. The first tap marks a circle with a halo, and tapping that again, or the broth, clears it. Nothing is ever marked in your own bowl.
- **Gliding.** Tap a second circle, and the two glide together and become one. On still broth with up to ten circles lying apart, that takes three seconds at most, or five if others have to be nudged aside. Both stay marked meanwhile. Pressing either calls it off at once, and other taps pick nothing.
- **Marks clear,** and a pair is let go, on a press that isn't a tap, another tool, Swirl, Take back, Start again or leaving the order. So they do if a marked circle parts or joins a third, or a pair hasn't joined after eight seconds.
- **A rest joins nothing, and taps join only their pair.** Other circles are kept apart while a pair glides and for two seconds afterwards, and while chopsticks only rest and for half a second afterwards. A drag ends that, though a pair that it interrupts is still eased apart. While a spoon, a cut or a swirl is at work, a pair waits and nothing is kept apart.
- **The knife aims.** Dragging lays a straight line, and stirs nothing. Each circle that it runs right through shows its two shares, unless it's a single unit or already being cut, and letting go cuts exactly the shares last shown. If a circle joins or tears first, its cut is dropped, though once it's being pinched it holds together until the cut is made. A stroke that's interrupted, as by leaving the window, cuts nothing. Arrows and Space aim too, and there an arrow starts slowly, so that a tap moves the line by very little.
- **Take back** calls off all that's under way and keeps every move already made, or else undoes the last move and its count, right back to the start. Moves from one tick go back together. A marked pair or a cut that's being made is under way, even at 0 moves, but one halo, a drag or a knife that's only being aimed isn't. Either way the circles are set out round and apart, about where they were, with tools lifted, currents stopped and films full. It's off when the order is served or there's nothing to call off or undo, and Z then only clears the marks.
- **Your own bowl** waits, unmoving, until you go back to it. Starting an order lifts any tool that's in it, and an Undo on offer lapses. Orders earn no specials.

### The page

- **Windows.** From 320 by 256 up, every bowl is at least 200 pixels wide and fits whole in the window. You may have to scroll down to the tools and the card, but never sideways. A window that's under 568 wide, and wider than it's tall, leaves out the title.
- **A graphics reset** doesn't stop the soup, and the bowl is drawn again within a second of the graphics' coming back.
- **In a high-contrast theme,** units, shares and halos take the theme's colors, and the chosen tool has them reversed. The soup keeps its own.
- **The bowl opens no context menu.**

## Limits

- A bowl holds up to 2,400 units of oil, 500 circles, 80 rings and 220 seeds. A circle of one unit can't be cut, and the knife does nothing once there are 500.
- The stamps for specials and orders are kept in your browser, but a reload loses your bowl and any order that's under way.
- Undo keeps one bowl only, so if the new one is touched and then replaced too, the first is gone.
- A held Z repeats, so it takes back move after move.
- With forced colors, the menu's gold stamp looks like any other.
- Once circles lie within a ring's width of the wall, garnishes may be held behind them, wedged between them or left on top of the oil. A full bowl can hold back dozens. In eight that were tried, from 12 to 49 of the 300 pieces hadn't reached the rim after three minutes.
- A very small circle can get away from a flick, and two small ones can miss or pass each other when fingers cross at speed.
- If one circle has been driven deep into another, or through a thread of it, their join can hide a lobe or fill in a bay for a moment. That's rare, even with several fingers whisking.
- Another finger's drag can join even a circle that's rested on. A current that was already running can join circles once the chopstick has left.
- The times for taps and glides are the soup's, so they stretch on a machine that draws under 20 frames a second.

## The code

    stet test       # the page tests need Chromium, and --scripts needs Python 3.10 too
    stet prove
    stet release    # writes the site to site/dist

Start at site/src/soup/tick.stet, where one short function moves a bowl on. In site/src:

- rules/ has the oil, the films, the outlines and par, with their proofs.
- physics/ has shapes, tension, currents and garnishes.
- soup/ puts those together. soup.stet has what's in a bowl, controls.stet what a player can do to it, phases.stet the phases of a tick, and promises.stet the rules that a tick is proved to keep. The page reaches a bowl only through sitting.stet.
- orders/ has the menu's orders, and an `Attempt` at one. Its knife is in aiming.stet, its taps in tapping.stet and separation.stet, Take back in taking_back.stet, and its tick's rules in tick_promises.stet.
- paint/ draws the bowl.
- The files at the top are the page, whose state is in meal.stet.

The layouts are at the end of site/style.css. Tests are in .tests files beside the code, and the scripts in test/ ask Chromium for what those can't see.

Your own bowls are in a `Sitting`, whose claim ties what they hold to a receipt. The compiler checks that only a tick, a fresh bowl or Undo makes one, even in code that's added later. That rests on receipt.stet having just the one way to make it.

The page uses Stet's look, icons, dialog, toasts, shortcuts and data table. It leaves out tooltips, since every button has its label and the chosen tool's hint always shows, and menus, since the menu of orders has columns and is a table in a dialog. It leaves out extra/undo, since Take back sets a bowl out afresh and has no redo. It also leaves out extra/gestures, which turns several fingers into one pan or pinch, whereas here each finger holds its own tool.
