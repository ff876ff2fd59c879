// The places where the machine can be taken hold of, and what dragging each of them does.
import vectors { vec2 }
import ./chamber { Baffle, Point, baffle_end_near }
import ./setup { Setup }

// A baffle's grips hold its position in the setup's list.
pub type Grip = blower | aim | tube | baffle(Int) | baffle_start(Int) | baffle_end(Int)

pub fn grips_of(setup: Setup) -> List<Grip> {
  var grips: List<Grip> = [:blower, :aim, :tube]
  for at in 0..setup.baffles.size {
    grips.extend([:baffle(at), :baffle_start(at), :baffle_end(at)])
  }

  grips
}

pub fn Grip.label(self) -> Text {
  match self {
    :blower => "Move the blower"
    :aim => "Aim the blower"
    :tube => "Move the exit tube"
    :baffle(at) => "Move baffle {at + 1}"
    :baffle_start(at) => "Move one end of baffle {at + 1}"
    :baffle_end(at) => "Move the other end of baffle {at + 1}"
  }
}

pub fn Grip.position(self, setup: Setup) -> Point {
  match self {
    :blower => setup.blower.nozzle() - setup.blower.heading() * 0.22
    :aim => setup.blower.nozzle() + setup.blower.heading() * 0.55
    :tube => setup.tube.axis * chamber.cup_distance
    :baffle(at) => setup.baffles[at].from.mix(setup.baffles[at].to, 0.5)
    :baffle_start(at) => setup.baffles[at].from
    :baffle_end(at) => setup.baffles[at].to
  }
}

// The setup after a drag of `shift`, or as near to that as the part can go.
pub fn Grip.dragged(self, setup: Setup, shift: Point) -> Setup {
  var moved = setup
  target = @position(setup) + shift
  match self {
    :blower => moved.blower.move_toward(setup.blower.nozzle() * 1.22 + shift)
    :aim => moved.blower.aim_at(target)
    :tube => moved.tube.move_toward(target)
    :baffle(at) => moved.baffles[at] = setup.baffles[at].shifted(shift)
    :baffle_start(at) => moved.baffles[at].from = baffle_end_near(target)
    :baffle_end(at) => moved.baffles[at].to = baffle_end_near(target)
  }

  moved
}

const spare_baffles: [Baffle; chamber.max_baffles] = [
  Baffle { from: vec2(-0.7, -0.15), to: vec2(-0.35, -0.38) },
  Baffle { from: vec2(0.7, -0.15), to: vec2(0.35, -0.38) },
  Baffle { from: vec2(-0.2, -0.1), to: vec2(0.15, -0.25) },
  Baffle { from: vec2(-0.55, -0.6), to: vec2(-0.18, -0.7) },
]

pub fn with_another_baffle(setup: Setup) -> Setup {
  if setup.baffles.size >= chamber.max_baffles { return setup }
  baffle = spare_baffles.first_where(spare => not setup.baffles.has(spare)) else return setup
  Setup { ..setup, baffles: setup.baffles + [baffle] }
}

pub fn without_last_baffle(setup: Setup) -> Setup {
  Setup { ..setup, baffles: setup.baffles[..max(setup.baffles.size - 1, 0)] }
}
