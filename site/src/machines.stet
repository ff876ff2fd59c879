// Draws the hall: every machine's cabinet and balls, and the air in the large one.
import graphics { RenderPass }
import shading { black, smoothstep }
import ./ball { Ball, tick_seconds }
import ./cabinet { Cabinet }
import ./chamber { ball_radius }
import ./hall { Hall, MachineId, machine_count }
import ./layout { Seat }
import ./marble { Kit, Marble }
import ./numbers { ball_count }
import ./streak { Streak }
import ./wisps

pub fn draw_copies(edit pass: RenderPass, hall: Hall, seats: [Seat], watched: MachineId, kit: Kit) {
  var cabinets = List<Cabinet>(), marbles = List<Marble>()
  for id in 0..machine_count {
    if id == watched { continue }
    cabinets.push(cabinet_of(hall, id, seats[id], kit))
    marbles.append(marbles_in(hall, id, seats[id], kit))
  }

  cabinet.draw(edit pass, cabinets, hall.rig.setup, kit.pixel_size)
  kit.draw_dots(edit pass, marbles)
}

pub fn draw_large(edit pass: RenderPass, hall: Hall, id: MachineId, seat: Seat, kit: Kit) {
  cabinet.draw(edit pass, [cabinet_of(hall, id, seat, kit)], hall.rig.setup, kit.pixel_size)
  streak.draw(edit pass, streaks_in(hall, id, seat, kit))
  kit.draw_labeled(edit pass, marbles_in(hall, id, seat, kit))
  cabinet.draw_shine(edit pass, seat)
}

fn cabinet_of(hall: Hall, id: MachineId, seat: Seat, kit: Kit) -> Cabinet {
  machine = hall.machines[id]
  is_blowing = machine.is_blowing(hall.rig)
  winner_color = machine.winner.map(number => kit.style_of(number).light()) else black
  Cabinet {
    seat,
    blowing: if is_blowing { 1 } else { 0 },
    open: if machine.is_gate_open(hall.rig) { 1 } else { 0 },
    glow: winner_color * smoothstep(0.4, 0, F32(hall.reloading(id))),
    fuse: if is_blowing { F32(hall.rig.share_mixed(machine.tick)) } else { 0 },
    fan_turn: if is_blowing { F32(machine.tick) * 0.6 } else { 0 },
  }
}

fn marbles_in(hall: Hall, id: MachineId, seat: Seat, kit: Kit) -> List<Marble> {
  reloading = F32(hall.reloading(id))
  hall.machines[id].balls.map(ball => marble_of(ball, seat, reloading, kit))
}

fn marble_of(ball: Ball, seat: Seat, reloading: F32, kit: Kit) -> Marble {
  // The balls glide back to the rack one after another, in the order of loading.
  place = kit.style_of(ball.number).place
  home = chamber.rack_spot(place).to_f32()
  delay = F32(place) / F32(ball_count) * 0.55
  at = ball.at.to_f32().mix(home, smoothstep(0, 0.4, reloading - delay))

  // Spin isn't simulated. A label rolls as its ball moves across, and is upright in the cup.
  turn = (at.x - home.x) * 5 * smoothstep(1.2, 0.9, at.length())
  Marble {
    center: seat.center + at * seat.radius,
    radius: seat.radius * F32(ball_radius),
    number: ball.number,
    turn,
  }
}

fn streaks_in(hall: Hall, id: MachineId, seat: Seat, kit: Kit) -> List<Streak> {
  machine = hall.machines[id]
  if not machine.is_blowing(hall.rig) { return [] }

  seconds = F64(machine.tick) * tick_seconds
  var streaks = wisps.from_blower(hall.rig.air, seat, seconds)
  if machine.is_gate_open(hall.rig) {
    streaks.append(wisps.into_tube(hall.rig.setup.tube, seat, seconds))
  }

  streaks + machine.balls.map(ball => trail_of(ball, seat, kit))
}

fn trail_of(ball: Ball, seat: Seat, kit: Kit) -> Streak {
  // A ball that has just bounced off the wall mustn't seem to have come through it.
  tail = ball.at - ball.velocity * 0.08
  Streak {
    tail: seat.point(tail / max(tail.length() / 0.93, 1.0)),
    head: seat.point(ball.at),
    radius: seat.radius * F32(ball_radius),
    color: kit.style_of(ball.number).light() * 0.3,
  }
}
