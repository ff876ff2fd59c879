// The page. The GPU draws on one canvas that lies behind the stage, and the words go over it.
import browser
import shading { vec2 }
import widgets/toasts
import widgets/tooltips
import ./chart_panel { ChartPanel }
import ./controls { Controls }
import ./hall
import ./handles { Handles }
import ./lab
import ./layout
import ./player
import ./results_panel { ResultsPanel }
import ./seeds { RandomSeeds, Seeds }
import ./verdict_panel { VerdictPanel }
import ./watching

with Seeds = RandomSeeds {}

view Page() {
  <main class="dark">
    <Controls/>
    <div class="stage">
      <canvas
        role="img"
        aria-label="A large raffle machine, ringed by 240 small copies"
        on.mount={await player.play(element)}
      ></canvas>
      // It takes the focus when the results are hidden, so a screen reader keeps its place.
      <div class="floor" tabindex="-1">
        <Hall/>
        if lab.latest_study is some(shown) and not watching.are_results_hidden {
          <ResultsPanel shown={shown}/>
        }
      </div>
      <ChartPanel tested={lab.tested} loaded={lab.chosen.loading}/>
      <VerdictPanel tested={lab.tested} runs={lab.runs} empty_runs={lab.empty_runs}/>
    </div>
    <tooltips.Tooltips/>
    <toasts.ToastList/>
  </main>
}

// It shares the canvas's top left corner, so the machines' seats are in its own pixels.
view Hall() {
  var is_over_copy = false

  <div
    id="hall"
    role="presentation"
    class.over-copy={@is_over_copy}
    on.pointermove={@is_over_copy = seat_under(event) is some(1..)}
    on.click={
      if event.target_is_self and seat_under(event) is some(seat) { watching.watch_seat(seat) }
    }
  >
    if player.seats.first() is some(large) {
      <p class="caption"><span>{lab.caption}</span></p>
      <Handles seat={large}/>
      <MachinePicker/>
    }
    if player.has_gpu == false { <p class="alert warning">"This page needs WebGPU."</p> }
  </div>
}

// This does for the keys what clicking a copy does, and only shows while it has the focus.
view MachinePicker() {
  <label class="picker">
    <span>"Machine {watching.watched + 1}"</span>
    <input
      type="range"
      aria-label="Machine shown large"
      min="1"
      max={hall.machine_count}
      value={watching.watched + 1}
      on.input={watching.watch(value - 1)}
    />
  </label>
}

fn seat_under(event: PointerEvent) -> Int? {
  layout.seat_at(player.seats, vec2(F32(event.x), F32(event.y)))
}
