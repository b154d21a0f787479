// Turns the pointer into uses of a tool, or into panning and zooming.
import shading { Vec2, vec2 }
import extra/gestures
import ../draw/viewpoint { Viewpoint }
import ../rules/tools { Tool }
import ./game { Input }

// With no tool, a drag moves the view.
pub var tool: Tool? = Tool.hoe
pub var viewpoint = Viewpoint()

// The point of the picture that a mouse is over, or that a finger last touched.
pub var pointer: Vec2? = none

var pointers = gestures.Pointers.new()
var inputs: List<Input> = []

// A finger is poised until it moves or lifts, since a second one may be coming down to pinch.
type Hand = idle | poised(Tool, Vec2) | working
var hand = Hand.idle

pub fn choose(chosen: Tool?) { @tool = chosen }

// What the player has done since the last call.
pub fn take_inputs() -> List<Input> { replace(edit @inputs, []) }

pub fn press(event: PointerEvent) {
  @pointer = point_under(event)
  @pointers.press(event)
  stop_work()
  if @tool is some(held) and event.button == 0 and @pointers.count() == 1 {
    @hand = :poised(held, point_under(event))
    if not event.touch { start_work() }
  }
}

pub fn move(event: PointerEvent) {
  @pointer = point_under(event)
  motion = @pointers.move(event) else return
  start_work()
  if @hand is :working { @inputs.push(:drag(point_under(event))) } else { follow(event, motion) }
}

pub fn lift(event: PointerEvent) {
  if @pointers.lift(event) { start_work() }
  stop_work()
}

pub fn cancel(event: PointerEvent) {
  @pointers.cancel(event)
  stop_work()
}

pub fn turn_wheel(event: PointerEvent) {
  event.prevent_default()
  follow(event, gestures.wheel(event, always_zooms: true))
}

fn start_work() {
  :poised(held, at) = @hand else return
  @inputs.push(:press(held, at))
  @hand = :working
}

fn stop_work() {
  if @hand is :working { @inputs.push(:release) }
  @hand = :idle
}

fn window_size(event: PointerEvent) -> Vec2 {
  vec2(F32(max(event.width, 1.0)), F32(max(event.height, 1.0)))
}

fn point_under(event: PointerEvent) -> Vec2 {
  size = window_size(event)
  @viewpoint.point_under(size.x / size.y, vec2(F32(event.x), F32(event.y)) / size)
}

fn follow(event: PointerEvent, motion: gestures.Motion) {
  size = window_size(event)
  to = vec2(F32(motion.x), F32(motion.y))
  from = to - vec2(F32(motion.dx), F32(motion.dy))
  @viewpoint.move(size.x / size.y, from / size, to / size, F32(motion.scale))
}
