// Lets the clerk move the building on the plan, by dragging it or with the arrow keys.
import page
import ../desk
import ../rules/point { Point }
import ./frame { Frame }

// A click that wobbles by fewer pixels than this isn't a drag.
const least_drag = 3.0

// Which pointer has hold of the building, and where in the window it took hold.
data Grip { pointer: Int, start: Point, pixels_per_foot: F64 }

// `drawing` is a selector for the `<svg>` that this is in. The events stop here, since the plan
// would otherwise pan with them.
pub view Movable(frame: Frame, drawing: Str, children: view()) {
  var grip: Grip? = none

  // However the grip ends, even by the building's being removed, no drag is left behind.
  task watch_grip {
    run while @grip is not none

    on_exit(() => desk.drag_building(none))
    await Window.wait_for_key("Escape")
    @grip = none
  }

  <g
    class="movable"
    tabindex="0"
    role="application"
    aria-label="Building. Drag it, or move it with the arrow keys."
    on.pointerdown={
      event.stop_propagation()
      if event.button != 0 or @grip is not none { return }
      box = page.rect(drawing) else return
      pixels_per_foot = frame.pixels_per_foot(box.width, box.height)
      @grip = Grip { pointer: event.id, start: in_window(event), pixels_per_foot }
    }
    on.pointermove={
      held = @grip else return
      travel = in_window(event) - held.start
      if event.id == held.pointer and (desk.is_dragging or travel.length() >= least_drag) {
        desk.drag_building(travel / held.pixels_per_foot)
      }
    }
    on.pointerup={
      if @grip?.pointer != event.id { return }
      desk.drop_building()
      @grip = none
    }
    on.pointercancel={@grip = none}
    // Chromium ignores `touch-action` on a shape, and would scroll the page instead.
    on.touchstart={event.prevent_default()}
    on.keydown={
      step = arrow_step(event.key) else return
      event.prevent_default()
      event.stop_propagation()
      desk.move_building(step * (if event.shift { 0.1 } else { 1.0 }))
    }
  >
    children()
  </g>
}

// It's measured upward, as the ground is.
fn in_window(event: PointerEvent) -> Point { Point { x: event.client_x, y: -event.client_y } }

fn arrow_step(key: Str) -> Point? {
  match key {
    "ArrowUp" => Point { y: 1.0 }
    "ArrowDown" => Point { y: -1.0 }
    "ArrowLeft" => Point { x: -1.0 }
    "ArrowRight" => Point { x: 1.0 }
    else => none
  }
}
