// A button that opens the rules of the game.
import icons { Icon }
import widgets/dialog
import widgets/shortcuts
import ../play/session
import ./commands

pub view Help() {
  var is_open = false

  <button
    class="ghost icon"
    aria-label="How to play"
    data-tip="How to play"
    on.click={@is_open = true}
  >
    <Icon name={icons.info}/>
  </button>
  if @is_open {
    <dialog.Dialog class="help" aria-label="How to farm the hill" on.close={@is_open = false}>
      <h2 tabindex="-1" autofocus>"How to farm the hill"</h2>
      <p>
        <b>"Carve. "</b>
        "Drag the hoe along the slope, and it follows the contour. Begin in a field to make that one longer. Spare earth goes on the heap by the spring, and pays for banks."
      </p>
      <p>
        <b>"Water. "</b>
        "A notch holds water up to its boards, and spills the rest to whatever is below. Tap a field to set all of its notches, or tap a bank to cut or set just one."
      </p>
      <p>
        <b>"Grow. "</b>
        "Seedlings want a shallow notch, growing rice a deep one, and ripening rice a drain. At the wrong depth rice stops and weakens, and after three minutes of that it dies. A badge shows what each field needs, and Look hides the badges."
      </p>
      <p>
        <b>"Reap. "</b>
        "When a field's card says “It's ready to reap.”, one tap of Reap inside it brings in all of its ripe rice. Anywhere else, drag over golden rice to take what's in the circle."
      </p>
      <p>
        <b>"Weather storms. "</b>
        "A field that overflows in the rain cuts through its own bank, and grows nothing until it's mended. Rain alone wears banks down too, slowly, so even a field that never overflows needs Bank in the end. The silt that a field catches makes the next crop heavier."
      </p>
      <p>
        <b>"Share the work. "</b>
        "With Villagers help on, Chores chooses what they do: carve, mend, set notches, plant and reap. To keep a field for yourself, tap it with Stake, and they leave its floor, rice, banks and notches alone. Tap it again to pull its flags. A field that's staked, or that needs a chore that's off, says “Left to you.” on its card, and its badge is square."
      </p>
      <details>
        <summary>"Keys"</summary>
        <p>
          "Tab to the hill, aim with the arrows, and hold Space to use a tool. With Look, the arrows move the view. + and - zoom."
        </p>
        <shortcuts.Sheet commands={commands.all}/>
      </details>
      <footer>
        <button
          on.click={
            @is_open = false
            session.ask_to_start_over()
          }
        >
          "Start over"
        </button>
        <button class="primary" on.click={@is_open = false}>"Back to the hill"</button>
      </footer>
    </dialog.Dialog>
  }
}
