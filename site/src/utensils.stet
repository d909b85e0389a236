// The utensils are drawn over the canvas, so that their handles can stick out past the bowl.
import ./meal
import ./paint/bowl { outer_radius }
import ./physics/plane { Vec }
import ./soup/hand { Tool }
import ./tool_icons { ToolIcon }

pub view Utensils() {
  <svg
    class="utensils"
    viewBox="{-outer_radius} {-outer_radius} {2.0 * outer_radius} {2.0 * outer_radius}"
    aria-hidden="true"
  >
    for pointer, hand in meal.sitting.shown().hands key pointer {
      <Utensil tool={hand.tool} at={hand.tip} is_dipped={true}/>
    }
    for pointer, stroke in meal.strokes key pointer {
      <line
        class="aim"
        x1={stroke.start.x}
        y1={stroke.start.y}
        x2={stroke.end.x}
        y2={stroke.end.y}
      />
      <Utensil tool={:knife} at={stroke.end} is_dipped={true}/>
    }
    if meal.sitting.shown().hands.size + meal.strokes.size == 0 and meal.hover is some(at) {
      <Utensil tool={meal.tool} at={at} is_dipped={false}/>
    }
  </svg>
}

// Each shape has its working end at the origin, and its handle along the x axis.
view Utensil(tool: Tool, at: Vec, is_dipped: Bool) {
  <g class="utensil" class.dipped={is_dipped} transform="translate({at.x} {at.y})">
    <g transform="rotate(38)">
      match tool {
        :chopstick => <Chopstick/>
        :knife => <Knife/>
        :spoon => <Spoon/>
        :oil | :scallion | :sesame => <Saucer tool={tool}/>
      }
    </g>
  </g>
}

view Chopstick() {
  <path d="M0 -3.5 L330 -9 V9 L0 3.5 A3.5 3.5 0 0 1 0 -3.5" fill="#ecd3a1"/>
  <path d="M130 -5.7 L330 -9 Q337 0 330 9 L130 5.7" fill="#b32d22"/>
  <path d="M132 -5.7 V5.7 M142 -5.9 V5.9" stroke="#f7c64f" stroke-width="4"/>
  <path d="M4 -1 L326 -4" stroke="#fff" stroke-opacity="0.4" stroke-width="1.6"/>
}

view Knife() {
  <path d="M0 0 L140 -10 V24 Q45 28 0 0" fill="#aab6c4"/>
  <path d="M0 0 Q50 18 140 15 V24 Q45 28 0 0" fill="#f1f5f9"/>
  <rect x="140" y="-11" width="105" height="20" rx="6" fill="#b9824a"/>
  <rect x="138" y="-11" width="18" height="20" rx="2" fill="#241a16"/>
}

view Spoon() {
  <path
    d="M-52 0 C-52 -44 22 -44 62 -18 C100 -8 150 -15 196 -15 A15 15 0 0 1 196 15 C150 15 100 8 62 18 C22 44 -52 44 -52 0"
    fill="#f7f2e7"
  />
  <path class="hollow" d="M-44 0 C-44 -35 20 -36 64 -6 Q72 0 64 6 C20 36 -44 35 -44 0"/>
  <path
    d="M100 0 H176 M188 0 A6 6 0 1 1 188 0.1"
    fill="none"
    stroke="#27477f"
    stroke-width="2.5"
    stroke-linecap="round"
  />
}

// A ring marks where things will land, beside a saucer of what's being added.
view Saucer(tool: Tool) {
  <circle r="16" fill="none" stroke="#fff6d8" stroke-width="2" stroke-dasharray="5 5"/>
  <g transform="rotate(-38) translate(38 -38)">
    <circle r="27" fill="#1d3150" stroke="#f4efe3" stroke-width="3"/>
    <g transform="scale(1.2) translate(-16 -16)"><ToolIcon tool={tool}/></g>
  </g>
}
