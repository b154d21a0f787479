// Describes the plot under the pointer.
import ../play/session
import ../rules/hill { mm }
import ../rules/needs { Condition }
import ../rules/rice { Stage }
import ../rules/works { bank_height }

pub view FieldCard(condition: Condition) {
  stage = condition.laggard?.stage() else Stage.seedling

  <aside class="panel field" aria-label="This field">
    <h2>"{title(condition)} · {condition.area} m²"</h2>
    <div class="gauge" aria-hidden="true">
      <div class="depth" style.width="{percent(condition.depth)}%"></div>
      <div
        class="wanted"
        style.left="{percent(stage.shallowest)}%"
        style.width="{percent(stage.deepest - stage.shallowest)}%"
      ></div>
    </div>
    <p>
      "{cm(condition.depth).to_fixed(1)} cm deep, wants {cm(stage.shallowest).to_fixed(0)} to {cm(stage.deepest).to_fixed(0)}"
    </p>
    <p class="need">{describe(condition)}</p>
    if condition.is_left_to_player(session.switches.villagers_help, session.switches.chores) {
      <p class="left">"Left to you."</p>
    }
  </aside>
}

fn cm(depth: Int) -> F64 { F64(depth) / (10 * mm) }

fn percent(depth: Int) -> Int { min(100 * depth / bank_height, 100) }

fn title(condition: Condition) -> Text {
  if condition.need is :mending { return "Not a field" }
  rice = condition.laggard else return "Empty field"
  if rice.is_ripe() { "Ripe rice" } else { "Rice, {(rice.maturity() * 100).to_fixed(0)}% grown" }
}

fn describe(condition: Condition) -> Text {
  match condition.need {
    :mending => "Mend it at the red mark, with Bank or the hoe."
    :widening => "It has nowhere to spill. Hoe it wider, or unmake it."
    :notching => "It needs a notch."
    :flooding => "It needs water from above."
    :planting => "It's ready to plant."
    :more_water => "Too shallow: raise the notch, or send more water."
    :less_water => "Too deep: lower the notch, or cut another."
    :evening_out => describe_misfits(condition)
    :time => "The rice is thriving."
    :reaping => "It's ready to reap."
  }
}

fn describe_misfits(condition: Condition) -> Text {
  count = "{condition.misfits} of {condition.planted} plants are at the wrong depth for their age."
  if condition.has_ripe_misfit { "{count} Reap the ripe ones." } else { count }
}
