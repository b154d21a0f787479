// The row of tools.
import icons { Icon }
import ../play/controls
import ../rules/tools { Tool }

pub table Choice | tool: Tool?          | label: Str      | shortcut: Str | tip: Str {
  hoe            | Tool.hoe             | "Hoe"           | "1"           | "Drag along the slope to level a field"
  shallow        | Tool.notch(:shallow) | "Shallow notch" | "2"           | "Holds 4 cm, for seedlings"
  deep           | Tool.notch(:deep)    | "Deep notch"    | "3"           | "Holds 13 cm, for growing rice"
  drain          | Tool.notch(:drain)   | "Drain notch"   | "4"           | "Lets it all out, for ripening rice"
  plant          | Tool.plant           | "Plant"         | "5"           | "Drag over a flooded field"
  reap           | Tool.reap            | "Reap"          | "6"           | "Tap a ripe field, or drag over golden rice"
  bank           | Tool.bank            | "Bank"          | "7"           | "Mend a bank, close a notch or split a field"
  ditch          | Tool.ditch           | "Ditch"         | "8"           | "Drag from the water to where it should go"
  unmake         | Tool.unmake          | "Unmake"        | "9"           | "Put the slope back as it was"
  stake          | Tool.stake           | "Stake"         | "s"           | "Tap a field to keep it for yourself, or to give it back"
  look           | none                 | "Look"          | "0"           | "Drag to move, and scroll or pinch to zoom"
}

pub view Toolbar() {
  <div class="panel tools" role="group" aria-label="Tools">
    for choice in Choice.all {
      <button
        class="plain"
        aria-pressed={controls.tool == choice.tool}
        data-tip={choice.tip}
        data-tip-keys={choice.shortcut}
        data-tip-side="top"
        on.click={controls.choose(choice.tool)}
      >
        <Icon name={icon(choice)}/>
        {choice.label}
      </button>
    }
  </div>
}

table icon(choice: Choice) -> icons.Drawing {
  :hoe     => icons.pickaxe
  :shallow => icons.droplet
  :deep    => icons.droplets
  :drain   => icons.droplet_off
  :plant   => icons.sprout
  :reap    => icons.wheat
  :bank    => icons.brick_wall
  :ditch   => icons.shovel
  :unmake  => icons.eraser
  :stake   => icons.flag
  :look    => icons.hand
}
