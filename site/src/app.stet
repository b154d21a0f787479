// The page: the hillside fills the window, and the panels float over it.
import browser
import widgets/dialog
import widgets/toasts
import widgets/tooltips
import ./panels/books { Books }
import ./panels/commands
import ./panels/field_card { FieldCard }
import ./panels/options { Options }
import ./panels/status { Status }
import ./panels/toolbar { Toolbar }
import ./play/controls
import ./play/saving
import ./play/session
import ./play/stray_presses

// The hill is cleared only by the code that has just heard the player say yes.
claim before session.clear_hill() { dialog.confirm returned true }

view Page() {
  <main
    class="dark"
    on.keydown={commands.hear(event)}
    on.mousedown={stray_presses.hear_panel_click(event)}
  >
    <canvas
      role="application"
      tabindex="0"
      aria-label="A hill in a lake, with a spring near its top. Drag over it to use the chosen tool, or aim with the arrow keys and hold Space."
      class.looking={controls.tool is none}
      on.mount={await session.play(element)}
      on.pointerdown={controls.press(event)}
      on.mousedown={controls.count_click(event)}
      on.pointermove={controls.move(event)}
      on.pointerup={controls.lift(event)}
      on.pointercancel={controls.cancel(event)}
      on.keydown={controls.press_key(event)}
      on.keyup={controls.lift_key(event)}
      on.blur={controls.stop_work()}
      on.wheel={controls.turn_wheel(event)}
      on.contextmenu={event.prevent_default()}
    ></canvas>
    if controls.aim is some(aim) {
      <div class="aim" style.left="{aim.x * 100}%" style.top="{aim.y * 100}%"></div>
    }
    if session.has_gpu == false {
      <p class="panel notice">"This page needs WebGPU."</p>
    } else if saving.is_elsewhere {
      <div class="panel notice stack">
        <p role="status">"Your hill has been opened in another tab."</p>
        <button class="primary" on.click={session.play_here()}>"Play here"</button>
      </div>
    } else if session.report is some(report) {
      <div class="corners">
        <Status report={report}/>
        <div class="stack"><Options/><Books accounts={report.accounts}/></div>
      </div>
      if report.pointed is some(condition) { <FieldCard condition={condition}/> }
      <Toolbar/>
    }
    <dialog.ConfirmDialog/>
    <toasts.ToastList/>
    <tooltips.Tooltips/>
  </main>
}
