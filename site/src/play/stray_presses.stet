// Three kinds of press on the hill weren't meant for the tool, and never use it. This file tells
// them from the rest, and controls.stet acts on its answers.
import page
import extra/gestures
import ./session

// ## A press while the game is stopped

// Its GPU is lost, it hasn't begun, or another tab has the hill. The player can't see which tool is
// chosen, so a press is ignored altogether, and one that's being held is let go.
pub live is_game_stopped = not session.is_running

// ## A press that closes Chores

// Chores has gone by the time that the hill hears of the press, so this looks for it first.
var is_closing_chores = false

task watch_chores {
  loop {
    await Window.wait_for_press_outside(".chores")
    @is_closing_chores = page.exists(".chores")
  }
}

// ## The second half of a double click or tap that was meant for a panel

// The first half landed on a panel or closed Chores. That panel may have gone, and left the hill
// under the second half.
var was_meant_for_panel = false

// A mouse's `mousedown` counts its clicks. A finger's comes only after it lifts, which is too late,
// so its taps are counted here.
var taps = gestures.Taps.new()

// Call this at a `mousedown` anywhere but on the hill. One is sent for a finger's tap too.
pub fn hear_panel_click(event: PointerEvent) {
  @was_meant_for_panel = true

  // Asking is the only way to have Taps remember a tap. This is its first, so the answer is no.
  @taps = gestures.Taps.new()
  _ = @taps.is_double(event)
}

// ## The last two kinds, as the hill hears of them

// Call this once for each `pointerdown` on the hill. A mouse's second click isn't known yet.
pub fn catch_press(event: PointerEvent) -> Bool {
  if @is_closing_chores { return true }
  event.touch and replace(edit @was_meant_for_panel, false) and @taps.is_double(event)
}

// Call this once for each `mousedown` on the hill. A later click goes by the first of its run.
pub fn catch_click(event: PointerEvent) -> Bool {
  // The page would take it for a click on a panel.
  event.stop_propagation()
  if event.click_count < 2 { @was_meant_for_panel = @is_closing_chores }
  @was_meant_for_panel
}
