// Turns an experiment into a picture.
import browser
import graphics { Frame, RenderPass, Texture }
import shading { Camera2d, Vec2, exp }
import ./experiment { Experiment }
import ./layout { Area, Seat }
import ./machines
import ./marble { Kit }
import ./numerals
import ./paint

// The canvas's size, and the part of it that the page has kept for the hall, in CSS pixels.
pub data Stage { size: Vec2, hall: Area }

// A scene holds a texture, so it has to be made again if the GPU is lost.
pub type Scene { stage: Stage, seats: List<Seat>, numerals: Texture }

pub fn Scene.new(stage: Stage) -> Scene {
  Scene { stage, seats: layout.seats_in(stage.hall), numerals: numerals.create_texture() }
}

pub fn Scene.resize(edit self, stage: Stage) {
  if stage != @stage { (@stage, @seats) = (stage, layout.seats_in(stage.hall)) }
}

pub fn Scene.draw(self, canvas: HTMLCanvasElement, experiment: Experiment) {
  frame = Frame.new(canvas)
  kit = Kit(experiment.hall.rig.setup, @numerals, @stage.size.y / F32(frame.height))
  frame.render_to_screen(paint.night, (edit pass) => {
    pass.camera = Camera2d { top_left: Vec2.zero(), size: @stage.size }
    draw_backdrop(edit pass, @seats[0])
    machines.draw(edit pass, experiment.hall, @seats, kit)
  })
}

fn draw_backdrop(edit pass: RenderPass, middle: Seat) {
  pass.fill(pixel => {
    distance = (pixel.position_2d() - middle.center).length() / middle.radius
    paint.night.mix(paint.spotlight, exp(-distance * distance * 0.22))
  })
}
