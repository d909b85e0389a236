import ./soup/hand { Tool }

// A picture of a tool, in a square of 32 units.
pub view ToolIcon(tool: Tool) {
  <g stroke-linecap="round" fill="none">
    match tool {
      :chopstick => {
        <path d="M4 28 L16 16" stroke="#ecd3a1" stroke-width="2.2"/>
        <path d="M16 16 L28 4" stroke="#e0503f" stroke-width="3.4"/>
      }
      :knife => {
        <path d="M3 29 L17 12 L22 17 Q14 27 3 29" fill="#d5dde6"/>
        <path d="M20 12 L27 4" stroke="#b9824a" stroke-width="4"/>
      }
      :spoon => {
        <ellipse cx="11" cy="21" rx="9" ry="6.5" transform="rotate(-45 11 21)" fill="#f7f2e7"/>
        <path d="M15 17 L27 5" stroke="#f7f2e7" stroke-width="4"/>
      }
      :oil => {
        <path d="M16 3 Q25 15 25 20 A9 9 0 0 1 7 20 Q7 15 16 3" fill="#f5b82e"/>
        <path d="M11 20 Q11 17 13 14" stroke="#fff6d8" stroke-width="1.8"/>
      }
      :scallion => {
        <circle cx="11" cy="20" r="6.5" stroke="#6fb843" stroke-width="3.4"/>
        <circle cx="23" cy="10" r="5" stroke="#c3e38c" stroke-width="3"/>
      }
      :sesame => {
        for turn in [10, 130, 250] {
          <path
            d="M16 14 C9 8 13 3 16 3 C19 3 23 8 16 14"
            transform="rotate({turn} 16 17)"
            fill="#f6e6bd"
          />
        }
      }
    }
  </g>
}
