// Turns an experiment into a picture.
import browser
import graphics { Frame, RenderPass, Texture }
import shading { Camera2d, Vec2, exp, mix }
import ./chart { Chart, Order }
import ./experiment { Experiment }
import ./flights
import ./hall { MachineId }
import ./layout { Area, Seat }
import ./machines
import ./marble { Kit }
import ./numbers { Number }
import ./paint
import ./streak
import ./tally { Tally }
import ./wisps

// The canvas's size, and the parts of it that are kept for the hall and the chart, in CSS pixels.
pub data Stage { size: Vec2, hall: Area, chart: Area }

// How the experiment is being looked at. `air_preview` is a time in seconds at which to show the
// air, even though the blower is off.
pub data Outlook { order: Order, watched: MachineId, spotlit: Number?, air_preview: F64? }

pub type Scene {
  stage: Stage,
  pub readonly seats: List<Seat>,
  chart_capacity: F32 = chart.least_capacity,
}

pub fn Scene.new(stage: Stage) -> Scene { Scene { stage, seats: layout.seats_in(stage.hall) } }

pub fn Scene.resize(edit self, stage: Stage) {
  if stage != @stage { (@stage, @seats) = (stage, layout.seats_in(stage.hall)) }
}

// Eases the chart's scale toward one that suits the tally, without ever cutting a pile short.
pub fn Scene.fit_chart(edit self, tally: Tally, seconds: F32) {
  eased = mix(@chart_capacity, chart.capacity_for(tally), 1 - exp(-5 * seconds))
  @chart_capacity = max(eased, F32(tally.counts.max() else 0))
}

pub fn Scene.draw(
  self,
  canvas: HTMLCanvasElement,
  experiment: Experiment,
  outlook: Outlook,
  numerals: Texture,
) {
  frame = Frame.new(canvas)
  hall = experiment.hall
  kit = Kit(hall.rig.setup, outlook.spotlit, numerals, @stage.size.y / F32(frame.height))
  piles = Chart { area: @stage.chart, capacity: @chart_capacity, order: outlook.order }
  large = @seats[0]

  // The watched machine changes places with the first.
  var seats = copy @seats
  seats.swap(0, outlook.watched)

  frame.render_to_screen(paint.night, (edit pass) => {
    pass.camera = Camera2d { top_left: Vec2.zero(), size: @stage.size }
    draw_backdrop(edit pass, large)
    machines.draw_copies(edit pass, hall, seats, outlook.watched, kit)
    piles.draw(edit pass, experiment.trial.tally, kit)
    flights.draw(edit pass, experiment, seats, piles, kit)

    // Draws pass behind the large machine, or they would look like extra balls in it.
    machines.draw_large(edit pass, hall, outlook.watched, large, kit)
    if outlook.air_preview is some(seconds) {
      streak.draw(edit pass, wisps.from_blower(hall.rig.air, large, seconds))
    }
  })
}

fn draw_backdrop(edit pass: RenderPass, middle: Seat) {
  pass.fill(pixel => {
    distance = (pixel.position_2d() - middle.center).length() / middle.radius
    paint.night.mix(paint.spotlight, exp(-distance * distance * 0.22))
  })
}
