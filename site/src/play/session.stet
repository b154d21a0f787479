// Runs the game for as long as the page is open, and draws it on each frame.
import browser
import gpu
import graphics
import widgets/dialog
import widgets/toasts
import ../draw/scene { Scene }
import ../rules/chores { Chore }
import ../rules/farm { Farm }
import ../rules/tools { Snag }
import ./controls
import ./game { Game }
import ./report { Report }
import ./saved_game { Pace, Switches }
import ./saving

const report_interval_ms = 190.0
const save_interval_ms = 10_000.0

pub var has_gpu: Bool? = none
pub var report: Report? = none
pub var switches = Switches {}
var wants_to_start_over = false
var wants_hill_back = false

// While this is false, time stands still and nothing is drawn.
pub live is_running = @has_gpu == true and @report is not none and not saving.is_elsewhere

pub fn ask_to_start_over() { @wants_to_start_over = true }
pub fn play_here() { @wants_hill_back = true }
pub fn set_pace(chosen: Pace) { @switches.pace = chosen }
pub fn set_villagers_help(is_on: Bool) { @switches.villagers_help = is_on }
pub fn set_chore(chore: Chore, is_on: Bool) { @switches.chores.set(chore, is_on) }

// A browser may take its GPU away, as after a long sleep, and then have none for a while.
task find_gpu {
  loop {
    @has_gpu = await gpu.start()
    if @has_gpu == true {
      await gpu.lost()
      @has_gpu = none
    }

    await sleep(2s)
  }
}

pub fn play(canvas: HTMLCanvasElement) {
  loop {
    await until @has_gpu == true
    await play_turn(canvas)
    await until @wants_hill_back

    // These were aimed at the hill as it used to be.
    controls.drop_inputs()
  }
}

// Plays until another tab takes the hill. Start over's question is part of the turn, and so closes
// when that ends.
fn play_turn(canvas: HTMLCanvasElement) {
  // A tab that's opened in the background takes nothing until it's shown.
  first_frame = await Window.next_frame()
  (saved, as_left) = saving.take_hill()
  @switches = as_left
  @wants_hill_back = false
  @wants_to_start_over = false
  var farm = saved
  loop {
    cleared: Farm? = await race(
      () => {
        await play_frames(canvas, farm, first_frame)
        none
      },
      () => some(await start_over_when_confirmed()),
    )
    farm = cleared else return
  }
}

fn start_over_when_confirmed() -> Farm {
  loop {
    await until @wants_to_start_over
    @wants_to_start_over = false
    is_sure = await dialog.confirm(
      "Start over with a bare hill?",
      detail: "Your terraces and your harvest will be lost.",
      accept: "Clear the hill",
      is_destructive: true,
    )
    if is_sure { return clear_hill() }
  }
}

pub fn clear_hill() -> Farm {
  bare = Farm()
  saving.save(bare, @switches)
  bare
}

// Something that's done every so often. The times are those of frames.
type Timer { interval_ms: F64, due_at: F64 }

// If it's due, it's also set to go off again.
fn Timer.goes_off(edit self, now: F64) -> Bool {
  if now < @due_at { return false }
  @due_at = now + @interval_ms
  true
}

// The game keeps nothing on the GPU, so it only waits while that's gone.
fn play_frames(canvas: HTMLCanvasElement, farm: Farm, first_frame: F64) {
  var game = Game(farm), scene = Scene(), last_frame = first_frame
  var report_timer = Timer { interval_ms: report_interval_ms, due_at: 0.0 }
  var save_timer = Timer { interval_ms: save_interval_ms, due_at: first_frame + save_interval_ms }
  @report = game.report(controls.pointer)
  while not saving.is_elsewhere {
    now = await next_frame_or_leaving() else {
      save(game)
      continue
    }

    elapsed_ms = now - replace(edit last_frame, now)

    // Even a stopped game has to hear that the tool was let go, and finish that work.
    obey_player(edit game)
    if not @is_running { continue }

    pass_time(edit game, edit scene, elapsed_ms)
    if report_timer.goes_off(now) { update_report_and_badges(game, edit scene) }
    if save_timer.goes_off(now) { save(game) }
    draw(canvas, scene, game)
  }
}

// It's none if the player turns away first, after which there may never be another frame. It's
// also none if a switch changes, since another tab may take the hill before the next save.
fn next_frame_or_leaving() -> F64? {
  before = @switches
  await race(
    () => some(await Window.next_frame()),
    () => {
      await Window.wait_for(["blur", "visibilitychange", "pagehide"])
      none
    },
    () => {
      await until @switches != before
      none
    },
  )
}

fn obey_player(edit game: Game) {
  for input in controls.take_inputs() {
    if game.obey(input) is some(snag) { toasts.show(explain(snag)) }
  }
}

fn pass_time(edit game: Game, edit scene: Scene, elapsed_ms: F64) {
  // A hidden tab gets no frames, so the gap is limited.
  seconds = min(elapsed_ms, 100.0) / 1000.0
  game.advance(seconds * @switches.pace.speed, @switches.villagers_help, chores: @switches.chores)
  if @switches.pace is not :paused { scene.animate(seconds) }
}

fn update_report_and_badges(game: Game, edit scene: Scene) {
  @report = game.report(controls.pointer)
  are_shown = controls.tool is not none
  scene.update_badges(game.world, are_shown, @switches.villagers_help, @switches.chores)
}

fn save(game: Game) { saving.save(game.world.farm, @switches) }

fn draw(canvas: HTMLCanvasElement, scene: Scene, game: Game) {
  graphics.resize_to_display(canvas, most_pixels: 3_000_000)
  camera = controls.viewpoint.camera(F32(canvas.width) / F32(max(canvas.height, 1)))
  scene.draw(canvas, game.world, camera, game.cursor(controls.tool, controls.pointer))
}

table explain(snag: Snag) -> Str {
  :cannot_dig        => "You can dig on the open slope, but not on the ridge, by the spring or in the lake."
  :needs_bank        => "The hoe can't mend a notch. Use Bank here."
  :no_earth          => "The heap is empty. Dig a ditch or hoe more ground to get earth."
  :no_field          => "That isn't a field. A field needs a level floor, with a sound bank all around."
  :no_floor          => "Tap inside a field to stake it."
  :no_water          => "Seedlings need standing water. Lead some here first."
  :not_ripe          => "There's no ripe rice here."
  :no_room_for_notch => "There's no good place for a notch here. Try farther along the front bank."
  :nowhere_to_spill  => "It has nowhere to spill. Hoe it wider, or unmake it."
}
