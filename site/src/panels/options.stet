// The switches in the top corner.
import icons { Icon }
import widgets/menus
import ../play/saved_game { Pace }
import ../play/session
import ../rules/chores { Chore }
import ./help { Help }

pub view Options() {
  <div class="panel options">
    <label data-tip="They do the chores that are on, in any field that isn't staked">
      <input
        type="checkbox"
        role="switch"
        checked={session.switches.villagers_help}
        on.change={session.set_villagers_help(checked)}
      />
      "Villagers help"
    </label>
    <ChoreSwitches/>
    for pace in Pace.all {
      <button
        class="ghost icon"
        aria-label={pace.label}
        data-tip={pace.label}
        aria-pressed={session.switches.pace == pace}
        on.click={session.set_pace(pace)}
      >
        <Icon name={icon(pace)}/>
      </button>
    }
    <Help/>
  </div>
}

view ChoreSwitches() {
  <menus.Popover class="ghost" popup_label="What villagers may do" popup_class="chores">
    view label() { "Chores" }
    for chore in Chore.all {
      <label>
        <input
          type="checkbox"
          role="switch"
          checked={session.switches.chores.has(chore)}
          on.change={session.set_chore(chore, checked)}
        />
        {title(chore)}
      </label>
    }
  </menus.Popover>
}

table title(chore: Chore) -> Str {
  :carve       => "Carve"
  :mend        => "Mend"
  :set_notches => "Set notches"
  :plant       => "Plant"
  :reap        => "Reap"
}

table icon(pace: Pace) -> icons.Drawing {
  :paused => icons.pause
  :steady => icons.play
  :fast   => icons.fast_forward
}
