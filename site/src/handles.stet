// Handles over the large machine, for dragging its parts or nudging them with the arrow keys.
import vectors { vec2 }
import ./chamber { Point }
import ./lab
import ./layout { Seat }
import ./parts { Grip }

const key_step = 0.06

pub view Handles(seat: Seat) {
  <AimCone seat={seat}/>

  // A study drops any drag that's under way, since a disabled handle may never hear it end.
  for grip in parts.grips_of(lab.chosen) key grip.label() {
    <Handle key={lab.is_studying} grip={grip} seat={seat}/>
  }
}

// Joins the blower's mouth to the handle that aims it. One line would hide the racked balls'
// numbers, so it's a cone whose sides pass round them.
view AimCone(seat: Seat) {
  mouth = seat.point(lab.chosen.blower.nozzle() - lab.chosen.blower.heading() * 0.1)
  span = seat.point(Grip.aim.position(lab.chosen)) - mouth

  <svg
    class="aim-cone"
    viewBox="0 0 65 22"
    aria-hidden="true"
    style.left="{mouth.x}px"
    style.top="{mouth.y}px"
    style.width="{span.length()}px"
    style.rotate="{span.y.atan2(span.x)}rad"
  >
    <path d="M0 0H10L65 7V15L10 22H0"/>
  </svg>
}

// Where the pointer and the grip were when a drag began. Measuring from there means that a part
// which has met a limit comes back to the pointer.
data Drag { pointer: Point, grip: Point }

view Handle(grip: Grip, seat: Seat) {
  var drag: Drag? = none
  live at = seat.point(grip.position(lab.chosen))

  // Another button may open a menu, and then its release is never heard.
  fn take_hold(event: PointerEvent) {
    if event.button == 0 {
      @drag = Drag { pointer: pointer_of(event), grip: grip.position(lab.chosen) }
    }
  }

  fn follow(event: PointerEvent) {
    began = @drag else return
    if pointer_of(event) == began.pointer { return }
    target = began.grip + (pointer_of(event) - began.pointer) / F64(seat.radius)
    lab.adjust(grip.dragged(lab.chosen, target - grip.position(lab.chosen)))
  }

  fn let_go() {
    @drag = none
    lab.let_go()
  }

  <button
    class="plain handle"
    class.outer={grip is :blower | :tube}
    class.aim={grip is :aim}
    aria-label={grip.label()}
    data-tip={grip.label()}
    disabled={lab.is_studying}
    style.left="{@at.x}px"
    style.top="{@at.y}px"
    style.font-size="{seat.radius}px"
    on.pointerdown={take_hold(event)}
    on.pointermove={follow(event)}
    on.pointerup={let_go()}
    on.pointercancel={let_go()}
    on.keydown={
      shift = arrow(event.key) else return
      event.prevent_default()
      lab.choose(grip.dragged(lab.chosen, shift * key_step))
    }
  ></button>
}

fn pointer_of(event: PointerEvent) -> Point { vec2(event.client_x, event.client_y) }

fn arrow(key: Str) -> Point? {
  match key {
    "ArrowLeft" => vec2(-1.0, 0.0)
    "ArrowRight" => vec2(1.0, 0.0)
    "ArrowUp" => vec2(0.0, -1.0)
    "ArrowDown" => vec2(0.0, 1.0)
    else => none
  }
}
