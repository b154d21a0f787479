// Turns the pointer and the keys into uses of a tool, or into panning and zooming.
import shading { Vec2, vec2 }
import extra/gestures
import ../draw/viewpoint { Viewpoint }
import ../rules/tools { Tool }
import ./game { Input }
import ./stray_presses

// With no tool, a drag moves the view.
pub var tool: Tool? = Tool.hoe
pub var viewpoint = Viewpoint()

// The point of the picture that a mouse is over, or that a finger or the keys last pointed at.
pub var pointer: Vec2? = none

// Where the keys are pointing, from (0, 0) to (1, 1) across the window. It's none until they're
// used.
pub var aim: Vec2? = none

// How many pixels an arrow key moves.
const stride: F32 = 8

var pointers = gestures.Pointers.new()
var inputs: List<Input> = []

// A finger is poised until it moves or lifts, since a second one may be coming down to pinch. A
// mouse is poised until the browser has counted its click.
type Hand = idle | poised(Tool, Vec2) | working
var hand = Hand.idle

pub fn choose(chosen: Tool?) { @tool = chosen }

// What the player has done since the last call.
pub fn take_inputs() -> List<Input> {
  if stray_presses.is_game_stopped { let_go() }
  replace(edit @inputs, [])
}

pub fn drop_inputs() { @inputs = [] }

pub fn press(event: PointerEvent) {
  if stray_presses.is_game_stopped { return }
  @pointer = point_under(event)
  @aim = none
  @pointers.press(event)
  stop_work()
  if stray_presses.catch_press(event) { return }
  if @tool is some(held) and event.button == 0 and @pointers.count() == 1 {
    @hand = :poised(held, point_under(event))
  }
}

// This hears `mousedown`, which comes after `press` and has the count of clicks.
pub fn count_click(event: PointerEvent) {
  if stray_presses.catch_click(event) { stop_work() } else { start_work() }
}

pub fn move(event: PointerEvent) {
  @pointer = point_under(event)
  motion = @pointers.move(event) else return
  start_work()
  if @hand is :working { @inputs.push(:drag(point_under(event))) } else { follow(event, motion) }
}

pub fn lift(event: PointerEvent) {
  if @pointers.lift(event) { start_work() }
  stop_work()
}

pub fn cancel(event: PointerEvent) {
  @pointers.cancel(event)
  stop_work()
}

pub fn turn_wheel(event: PointerEvent) {
  event.prevent_default()
  follow(event, gestures.wheel(event, always_zooms: true))
}

pub fn press_key(event: KeyEvent) {
  if stray_presses.is_game_stopped { return }
  if event.ctrl or event.alt or event.meta or @pointers.count() > 0 { return }
  match event.key {
    "ArrowLeft" => steer(vec2(-stride, 0))
    "ArrowRight" => steer(vec2(stride, 0))
    "ArrowUp" => steer(vec2(0, -stride))
    "ArrowDown" => steer(vec2(0, stride))
    "+" | "=" => steer(Vec2.zero(), scale: 1.25)
    "-" => steer(Vec2.zero(), scale: 0.8)
    " " => if not event.repeat { press_at_aim() }
    else => return
  }

  event.prevent_default()
}

pub fn lift_key(event: KeyEvent) {
  if event.key == " " and @pointers.count() == 0 { stop_work() }
}

// Moves the aim, or with no tool moves the view under it. A zoom is about the aim.
fn steer(pixels: Vec2, scale: F32 = 1) {
  (width, height) = Window.size()
  size = vec2(F32(max(width, 1)), F32(max(height, 1)))
  (aspect, from) = (size.x / size.y, @aim else vec2(0.5, 0.5))
  ahead = (from + pixels / size).max(Vec2.zero()).min(vec2(1, 1))
  to = if @tool is none { from } else { ahead }
  @viewpoint.move(aspect, ahead, to, scale)
  @aim = to
  at = @viewpoint.point_under(aspect, to)
  @pointer = at
  if @hand is :working { @inputs.push(:drag(at)) }
}

// A first press only shows the aim, so that nobody digs where they can't see.
fn press_at_aim() {
  was_shown = @aim is not none
  stop_work()
  steer(Vec2.zero())
  if was_shown and @tool is some(held) and @pointer is some(at) {
    @hand = :poised(held, at)
    start_work()
  }
}

fn start_work() {
  :poised(held, at) = @hand else return
  @inputs.push(:press(held, at))
  @hand = :working
}

pub fn stop_work() {
  if @hand is :working { @inputs.push(:release) }
  @hand = :idle
}

// Whatever is being held has to be pressed again before it does any more.
fn let_go() {
  stop_work()
  @pointers = gestures.Pointers.new()
}

fn window_size(event: PointerEvent) -> Vec2 {
  vec2(F32(max(event.width, 1.0)), F32(max(event.height, 1.0)))
}

fn point_under(event: PointerEvent) -> Vec2 {
  size = window_size(event)
  @viewpoint.point_under(size.x / size.y, vec2(F32(event.x), F32(event.y)) / size)
}

fn follow(event: PointerEvent, motion: gestures.Motion) {
  size = window_size(event)
  to = vec2(F32(motion.x), F32(motion.y))
  from = to - vec2(F32(motion.dx), F32(motion.dy))
  @viewpoint.move(size.x / size.y, from / size, to / size, F32(motion.scale))
}
