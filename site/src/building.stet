// The teacher's controls, for building the machine.
import ./chamber
import ./lab
import ./parts

pub view Building() {
  live baffles = lab.chosen.baffles.size

  <section>
    <p>"On the large machine, drag the blower, its aim, the exit tube or a baffle."</p>
    <div class="buttons">
      <button
        class="small"
        disabled={@baffles == chamber.max_baffles}
        on.click={lab.choose(parts.with_another_baffle(lab.chosen))}
      >
        "Add a baffle"
      </button>
      <button
        class="small"
        disabled={@baffles == 0}
        on.click={lab.choose(parts.without_last_baffle(lab.chosen))}
      >
        "Remove one"
      </button>
    </div>
  </section>
}
