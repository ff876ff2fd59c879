// Draws each draw as it arcs from its machine's cup to the top of its pile in the chart.
import graphics { RenderPass }
import shading { Vec2, mix, smoothstep, vec2 }
import ./chamber { ball_radius }
import ./chart { Chart }
import ./experiment { Experiment, flight_ticks }
import ./layout { Seat }
import ./marble { Kit, Marble }
import ./streak { Streak }

pub fn draw(edit pass: RenderPass, experiment: Experiment, seats: [Seat], chart: Chart, kit: Kit) {
  cup = experiment.hall.rig.setup.tube.axis * chamber.cup_distance
  var marbles = List<Marble>(), trails = List<Streak>()
  for flight in experiment.flights {
    seat = seats[flight.machine]
    (from, to) = (seat.point(cup), chart.top_of_pile(flight.number, experiment.trial.tally, kit))
    progress = F32(experiment.hall.tick - flight.launch_tick) / F32(flight_ticks)
    center = along_arc(from, to, progress)

    // It swells as it leaves, so that its number can be read, and shrinks to a bead as it lands.
    cruising =
      mix(seat.radius * F32(ball_radius), chart.label_radius() * 0.7, smoothstep(0, 0.25, progress))
    radius = mix(cruising, 3, smoothstep(0.75, 1, progress))
    marbles.push(Marble { center, radius, number: flight.number })
    tail = along_arc(from, to, max(progress - 0.08, 0))
    trails.push(Streak {
      tail,
      head: center,
      radius,
      color: kit.style_of(flight.number).light() * 0.6,
    })
  }

  streak.draw(edit pass, trails)
  kit.draw_labeled(edit pass, marbles)
}

// The path hops up first, and comes straight down at its end.
fn along_arc(from: Vec2, to: Vec2, progress: F32) -> Vec2 {
  peak = vec2(to.x, from.y - 70)
  from.mix(peak, progress).mix(peak.mix(to, progress), progress)
}
