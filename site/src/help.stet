// The keyboard's shortcuts, and the dialog that explains them and the soup.
import widgets/dialog
import widgets/shortcuts { Command }
import ./meal
import ./soup/hand { Tool }
import ./toolbox

pub type Shortcut = choose(Tool) | swirl | take_back | help

pub live commands = Tool.all.filter(tool => meal.offers(tool)).map(tool => Command {
  id: Shortcut.choose(tool),
  label: toolbox.label(tool),
  keys: "{Int(tool) + 1}",
})
  + (if meal.has_order {
    [Command { id: Shortcut.take_back, label: "Take back a move", keys: "z" }]
  } else {
    []
  })
  + [
    Command { id: Shortcut.swirl, label: "Swirl the bowl", keys: "s" },
    Command { id: Shortcut.help, label: "Show this help", keys: "?" },
  ]

pub view Help(on.close) {
  <dialog.Dialog class="help" aria-label="How the soup works" on.close={on.close()}>
    <h2 tabindex="-1" autofocus>"How the soup works"</h2>
    <p>
      "Circles that touch don't join at once, since a film of broth lies between them. Keep them pressed for most of a second, and a spark grows as it drains."
    </p>
    <p>"Oil comes in whole units. However you join it or cut it, the total stays the same."</p>
    <p>
      "Scallion rings raise the surface and sesame seeds dent it. Each slides toward its own kind, and both end up at the rim."
    </p>
    <h3>"Orders"</h3>
    <p>
      "An order is a puzzle in a bowl of its own, while yours waits. Join and cut its circles until they're exactly those on the card. Each join or parting is a move, whatever caused it, and par is the fewest that can do it."
    </p>
    <p>
      "With the chopstick, tap a circle to give it a halo, and tap a second to have the two glide together and join. Tap a marked circle again to call that off. Dragging still tows."
    </p>
    <p>
      "In an order, the knife aims. Drag a line right through a circle to see its two shares, and let go to cut just those. A longer line is easier to adjust."
    </p>
    <p>
      "Take back, or Z, undoes a move. While a pair is gliding or a cut is being made, it calls that off instead, and keeps every move that you've already made."
    </p>
    <h3>"Keys"</h3>
    <p>
      "Tab to the bowl, move with the arrow keys, and hold Space to dip in. A quick press of Space is a tap."
    </p>
    <shortcuts.Sheet commands={@commands}/>
    <button type="button" on.click={on.close()}>"Back to the soup"</button>
  </dialog.Dialog>
}
