// Turns an experiment into a picture.
import browser
import gpu
import graphics { Frame, RenderPass }
import shading { Camera2d, Vec2, black, exp, smoothstep }
import ./cabinet { Cabinet, Fittings }
import ./chamber
import ./experiment { Experiment }
import ./hall { Hall, MachineId, machine_count }
import ./layout { Area, Seat }
import ./marble { Marble }
import ./numbers { ball_count }
import ./paint

// The canvas's size, and the part of it that the page has kept for the hall, in CSS pixels.
pub data Stage { size: Vec2, hall: Area }

pub type Scene { stage: Stage, seats: List<Seat> }

pub fn Scene.new(stage: Stage) -> Scene { Scene { stage, seats: layout.seats_in(stage.hall) } }

pub fn Scene.resize(edit self, stage: Stage) {
  if stage != @stage { (@stage, @seats) = (stage, layout.seats_in(stage.hall)) }
}

pub fn Scene.draw(self, canvas: HTMLCanvasElement, experiment: Experiment) {
  frame = Frame.new(canvas)
  pixel_size = @stage.size.y / F32(frame.height)
  frame.render_to_screen(paint.night, (edit pass) => {
    pass.camera = Camera2d { top_left: Vec2.zero(), size: @stage.size }
    draw_backdrop(edit pass, @seats[0])
    @draw_machines(edit pass, experiment.hall, pixel_size)
  })
}

fn draw_backdrop(edit pass: RenderPass, middle: Seat) {
  pass.fill(pixel => {
    distance = (pixel.position_2d() - middle.center).length() / middle.radius
    paint.night.mix(paint.spotlight, exp(-distance * distance * 0.22))
  })
}

fn Scene.draw_machines(self, edit pass: RenderPass, hall: Hall, pixel_size: F32) {
  fittings = Fittings.of(hall.rig.setup)
  cabinets = List.filled_by(machine_count, id => @cabinet(hall, id))
  pass.draw_quads(
    gpu.Buffer.of(cabinets),
    :premultiplied,
    cabinet => cabinet.quad(),
    (pixel, cabinet) => cabinet.color_at(pixel.position_2d(), pixel_size, fittings),
  )
  pass.draw_quads(
    gpu.Buffer.of(@marbles(hall)),
    :alpha,
    marble => marble.quad(),
    (pixel, marble) => marble.color_at(pixel.position_2d(), pixel_size),
  )
  pass.draw_quads(
    gpu.Buffer.of(cabinets[..1]),
    :add,
    cabinet => cabinet.quad(),
    (pixel, cabinet) => cabinet.shine_at(pixel.position_2d()),
  )
}

fn Scene.cabinet(self, hall: Hall, id: MachineId) -> Cabinet {
  machine = hall.machines[id]
  is_blowing = machine.is_blowing(hall.rig)
  winner_color =
    machine.winner.map(number => paint.color_of(hall.rig.setup.loading.place_of(number)))
  Cabinet {
    seat: @seats[id],
    blowing: if is_blowing { 1 } else { 0 },
    open: if machine.is_gate_open(hall.rig) { 1 } else { 0 },
    glow: (winner_color else black) * smoothstep(0.4, 0, F32(hall.reloading(id))),
    fan_turn: if is_blowing { F32(machine.tick) * 0.6 } else { 0 },
  }
}

fn Scene.marbles(self, hall: Hall) -> List<Marble> {
  places = List.filled_by(ball_count, k => hall.rig.setup.loading.place_of(k + 1))
  colors = places.map(paint.color_of)
  var marbles = List<Marble>()
  for id, machine in hall.machines {
    (seat, reloading) = (@seats[id], F32(hall.reloading(id)))
    for ball in machine.balls {
      place = places[ball.number - 1]

      // The balls glide back to the rack one after another, in the order of loading.
      delay = F32(place) / F32(ball_count) * 0.55
      at = ball.at.to_f32()
        .mix(chamber.rack_spot(place).to_f32(), smoothstep(0, 0.4, reloading - delay))
      marbles.push(Marble {
        center: seat.center + at * seat.radius,
        radius: seat.radius * F32(chamber.ball_radius),
        color: colors[ball.number - 1],
      })
    }
  }

  marbles
}
