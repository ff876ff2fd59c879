// The page. The GPU draws on one canvas that lies behind the stage, and the words go over it.
import browser
import widgets/tooltips
import ./chart_panel { ChartPanel }
import ./controls { Controls }
import ./handles { Handles }
import ./lab
import ./player
import ./verdict_panel { VerdictPanel }

view Page() {
  <main class="dark">
    <Controls/>
    <div class="stage">
      <canvas
        role="img"
        aria-label="A large raffle machine, ringed by 240 small copies"
        on.mount={await player.play(element)}
      ></canvas>
      <div id="hall">
        if player.large_seat is some(seat) { <Handles seat={seat}/> }
        if player.has_gpu == false { <p class="alert warning">"This page needs WebGPU."</p> }
      </div>
      <ChartPanel tally={lab.tested.tally} loaded={lab.chosen.loading}/>
      <VerdictPanel tested={lab.tested} runs={lab.runs} empty_runs={lab.empty_runs}/>
    </div>
    <tooltips.Tooltips/>
  </main>
}
