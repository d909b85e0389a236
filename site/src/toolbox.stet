// The choice of utensil, and a line on how to use the one that's chosen.
import ./hand { Tool }
import ./meal

pub table label(tool: Tool) -> Str {
  :chopstick => "Chopstick"
  :knife     => "Knife"
  :spoon     => "Spoon"
}

table hint(tool: Tool) -> Str {
  :chopstick => "Drag one circle against another, and keep pressing until they join."
  :knife     => "Sweep right through a circle, and it pinches in two. A single unit is too small to cut."
  :spoon     => "Stir in circles to draw the oil to the middle, or whisk to tear it apart."
}

pub view Toolbox() {
  <section class="toolbox">
    <div class="tools" role="group" aria-label="Utensils">
      for tool in Tool.all {
        <button
          class="tool-{tool.name}"
          aria-pressed={meal.tool == tool}
          on.click={meal.choose(tool)}
        >
          <ToolIcon tool={tool}/>{label(tool)}
        </button>
      }
    </div>
    <p class="hint" aria-live="polite">{hint(meal.tool)}</p>
  </section>
}

view ToolIcon(tool: Tool) {
  <svg viewBox="0 0 32 32" aria-hidden="true" stroke-linecap="round" fill="none">
    match tool {
      :chopstick => {
        <path d="M4 28 L16 16" stroke="#ecd3a1" stroke-width="2.2"/>
        <path d="M16 16 L28 4" stroke="#e0503f" stroke-width="3.4"/>
      }
      :knife => {
        <path d="M3 29 L17 12 L22 17 Q14 27 3 29" fill="#d5dde6"/>
        <path d="M20 12 L27 4" stroke="#b9824a" stroke-width="4"/>
      }
      :spoon => {
        <ellipse cx="11" cy="21" rx="9" ry="6.5" transform="rotate(-45 11 21)" fill="#f7f2e7"/>
        <path d="M15 17 L27 5" stroke="#f7f2e7" stroke-width="4"/>
      }
    }
  </svg>
}
