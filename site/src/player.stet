// Runs the experiment in time with the screen, and draws it on each frame.
import browser
import gpu
import graphics
import page
import shading { vec2 }
import ./ball { ticks_per_second }
import ./experiment { Experiment }
import ./lab
import ./layout { Area, Seat }
import ./numerals
import ./scene { Outlook, Scene, Stage }
import ./seeds { Seeds }
import ./watching

const most_work_per_frame = 25ms

// This is none until the browser has answered.
pub var has_gpu: Bool? = none

// This is all that's kept on the GPU from one frame to the next, and is none while there's no GPU.
var numerals_texture: graphics.Texture? = none

// Where the machines are, once they have been drawn. The large seat comes first.
pub var seats: List<Seat> = []

// A browser may take its GPU away, as after a long sleep, and then have none for a while.
task find_gpu {
  loop {
    @has_gpu = await gpu.start()
    if @has_gpu == true {
      @numerals_texture = numerals.create_texture()
      await gpu.lost()
      (@has_gpu, @numerals_texture) = (none, none)
    }

    await sleep(2s)
  }
}

// The experiment is kept on the CPU, so it only pauses while there's no GPU.
pub fn play(canvas: HTMLCanvasElement) {
  var playback = Playback()
  var scene = Scene(measure_stage())
  var last_frame = await Window.next_frame()
  loop {
    now = await Window.next_frame()

    // A hidden tab gets no frames, so the gap is limited.
    seconds = min((now - last_frame) / 1000.0, 0.25)
    last_frame = now
    texture = @numerals_texture else continue

    if playback.edition != lab.edition { playback = Playback() }
    if not lab.is_adjusting { playback.advance(seconds * watching.speed.factor) }
    lab.follow(playback.experiment)

    graphics.resize_to_display(canvas)
    scene.resize(measure_stage())
    scene.fit_chart(playback.experiment.trial.tally, F32(seconds))
    scene.draw(canvas, playback.experiment, outlook_at(now), texture)
    if @seats != scene.seats { @seats = scene.seats }
  }
}

fn outlook_at(milliseconds: F64) -> Outlook {
  Outlook {
    order: watching.chart_order,
    watched: watching.watched,
    spotlit: watching.spotlit,
    air_preview: if lab.is_adjusting { milliseconds / 1000.0 } else { none },
  }
}

// Starting half a tick in keeps a jittery frame from taking a tick too many or too few.
type Playback { experiment: Experiment, edition: Int, ticks_due: F64 = 0.5 }

fn Playback.new() -> Playback {
  // Each experiment has a seed of its own, so running again gives new draws.
  claim before Experiment.new(_, seed) { Seeds.next returned seed }

  Playback { experiment: Experiment(lab.chosen, Seeds.next()), edition: lab.edition }
}

// Ticks are all the same length, so speed can't affect a draw. A computer that can't keep up just
// runs the experiment more slowly.
fn Playback.advance(edit self, seconds: F64) {
  @ticks_due += seconds * F64(ticks_per_second)
  deadline = Clock.monotonic() + most_work_per_frame
  while @ticks_due >= 1.0 {
    @experiment.step()
    @ticks_due = if Clock.monotonic() < deadline { @ticks_due - 1.0 } else { 0.5 }
  }
}

// The style sheet lays out the page, and the picture goes wherever that has left room for it.
fn measure_stage() -> Stage {
  Stage { size: area_of("canvas").size, hall: area_of("#hall"), chart: area_of("#chart") }
}

// Where an element is, from the canvas's top left corner.
fn area_of(selector: Str) -> Area {
  canvas = page.rect("canvas") else panic("the page has no canvas")
  box = page.rect(selector) else panic("the page has no {selector}")
  Area {
    top_left: vec2(F32(box.x - canvas.x), F32(box.y - canvas.y)),
    size: vec2(F32(box.width), F32(box.height)),
  }
}
