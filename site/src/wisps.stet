// Wisps that make the air in the large machine visible. They follow the same flow as the balls do.
import shading { random }
import vectors { vec2 }
import ./air { Air }
import ./chamber { Point, Tube }
import ./layout { Seat }
import ./paint
import ./streak { Streak }

const wisps_per_stream = 16
const wisps_into_tube = 36

pub fn from_blower(air: Air, seat: Seat, seconds: F64) -> List<Streak> {
  var wisps = List<Streak>()
  for index, stream in air.streams {
    for k in 0..wisps_per_stream {
      // Puffs slow down as they go, so a wisp passes the first ones quickly.
      age = age_of(index * wisps_per_stream + k, seconds * 0.8)
      progress = (1.0 - (1.0 - age).pow(1.7)) * F64(stream.size - 1)
      step = progress.to_int_clamped(0, stream.size - 2)
      at = stream[step].at.mix(stream[step + 1].at, progress - F64(step))
      wind = air.gust_at(at, seconds)
      swayed = at + (wind - air.velocity_at(at)) * (0.03 * age * (1.0 - at.length()))
      wisps.push(
        wisp(seat, swayed, wind.mix(stream[step].velocity, 0.6) * 0.022, 0.3 * (1.0 - age))
      )
    }
  }

  wisps
}

pub fn into_tube(tube: Tube, seat: Seat, seconds: F64) -> List<Streak> {
  List.filled_by(wisps_into_tube, k => {
    age = age_of(k, seconds * 2.0)
    angle = (F64(k) / F64(wisps_into_tube - 1) - 0.5) * 2.0
    heading = tube.axis.rotate(vec2(angle.cos(), angle.sin()))
    wisp(
      seat,
      tube.axis * 1.05 - heading * (0.5 * (1.0 - age * age)),
      heading * (0.12 * age),
      0.5 * age,
    )
  })
}

// Goes from 0 to 1 and starts again, at a different moment for each wisp.
fn age_of(wisp: Int, lives: F64) -> F64 { (lives + F64(random(wisp))) % 1.0 }

fn wisp(seat: Seat, at: Point, length: Point, brightness: F64) -> Streak {
  Streak {
    tail: seat.point(at - length),
    head: seat.point(at),
    radius: max(seat.radius * 0.008, 1),
    color: paint.glass * F32(brightness),
  }
}
