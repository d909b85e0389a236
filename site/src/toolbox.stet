// The choice of utensil, and a line on how to use the one that's chosen.
import ./meal
import ./rules/slick { capacity, most_drops }
import ./soup/hand { Tool }
import ./soup/soup { Soup }
import ./tool_icons { ToolIcon }

pub table label(tool: Tool) -> Str {
  :chopstick => "Chopstick"
  :knife     => "Knife"
  :spoon     => "Spoon"
  :oil       => "Oil"
  :scallion  => "Scallion"
  :sesame    => "Sesame"
}

table hint(tool: Tool, has_order: Bool) -> Str {
  :chopstick | true  => "Tap two circles to join them, or drag one against another. Tap a halo to clear it."
  :chopstick | false => "Drag one circle against another, and keep pressing until they join."
  :knife     | true  => "Drag a line right through a circle, and let go when it shows the shares that you want."
  :knife     | false => "Sweep right through a circle, and it pinches in two. A single unit is too small to cut."
  :spoon     | _     => "Stir in circles to draw the oil to the middle, or whisk to tear it apart."
  :oil       | _     => "Hold still to swell one circle, or move along to drizzle a string of them."
  :scallion  | _     => "Hold to sprinkle. The rings raise the surface, so they find each other and shun the seeds."
  :sesame    | _     => "Hold to sprinkle. The seeds dent the surface, and slide together into rafts."
}

// Why a tool has stopped working, if it has.
fn obstacle(tool: Tool, soup: Soup) -> Text? {
  match tool {
    :oil if soup.slick.poured == capacity => "That's all the oil that the bowl can hold."
    :oil | :knife if soup.slick.drops.size >= most_drops =>
      "There's no room for more circles. Join some first."
    :scallion if not soup.has_room_for(:scallion) =>
      "That was the last of the scallion. A fresh bowl brings more."
    :sesame if not soup.has_room_for(:sesame) =>
      "That was the last of the sesame. A fresh bowl brings more."
    else => none
  }
}

pub view Toolbox() {
  <section class="toolbox">
    <div class="tools" role="group" aria-label="Utensils">
      for tool in Tool.all {
        <button
          class="tool-{tool.name}"
          aria-pressed={meal.tool == tool}
          disabled={not meal.offers(tool)}
          on.click={meal.choose(tool)}
        >
          <svg viewBox="0 0 32 32" aria-hidden="true"><ToolIcon tool={tool}/></svg>{label(tool)}
        </button>
      }
    </div>
    <p class="hint" aria-live="polite">
      {obstacle(meal.tool, meal.sitting.shown()) else hint(meal.tool, meal.has_order)}
    </p>
  </section>
}
