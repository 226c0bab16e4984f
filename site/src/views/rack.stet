// The rack of tools.
import icons { Icon }
import ../holding
import ../rules/tools { Tool }
import ../rules/tray { Pigment }

table label_of(tool: Tool) -> (Str, icons.Drawing) {
  :flame => ("Flame", icons.flame)
  :water => ("Water", icons.droplets)
  :ink   => ("Ink", icons.pipette)
  :wax   => ("Wax", icons.stamp)
  :lace  => ("Lace", icons.flower)
  :rice  => ("Rice", icons.wheat)
  :brush => ("Brush", icons.paintbrush)
}

pub table hint_for(tool: Tool) -> Str {
  :flame => "One pass of the flame melts a letter. Linger, and it runs."
  :water => "Water freezes hot lead as it lies, and rinses off ink."
  :ink   => "Ink seeps between the letters, and its colors mix."
  :wax   => "Wax seals a word against ink, water and the past, until it's burned off."
  :lace  => "Lace carries a flame from line to line. Inked, it prints."
  :rice  => "Rice slides down the tray, and piles up on the lines. Inked, it prints."
  :brush => "The brush takes off ink, wax, lace and rice. It never takes lead."
}

pub view Rack() {
  <div class="rack" role="group" aria-label="Things to pour">
    for tool in Tool.all {
      (label, icon) = label_of(tool)
      <button
        class="plain tool {tool.name}"
        aria-pressed={holding.tool == tool}
        on.click={holding.choose_tool(tool)}
      >
        <Icon name={icon}/>
        {label}
      </button>
      if tool == :ink { <Pigments/> }
    }
  </div>
}

view Pigments() {
  <div class="pigments">
    for pigment in Pigment.all {
      <button
        class="plain pigment {pigment.name}"
        aria-label="Pour {pigment.name} ink"
        aria-pressed={holding.tool == :ink and holding.pigment == pigment}
        on.click={holding.choose_pigment(pigment)}
      ></button>
    }
  </div>
}
