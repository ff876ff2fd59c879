// The teacher's controls, for building the machine.
import extra/sortable { Move, Sortable }
import ./chamber
import ./lab
import ./loading { Loading, flip_rows }
import ./numbers { Number }
import ./parts
import ./setup { Setup }
import ./swatch { Swatch }

pub view Building() {
  <Rack/>
  <Baffles/>
}

view Baffles() {
  live baffles = lab.chosen.baffles.size

  <section>
    <p>"On the large machine, drag the blower, its aim, the exit tube or a baffle."</p>
    <div class="buttons">
      <button
        class="small"
        disabled={@baffles == chamber.max_baffles}
        on.click={lab.choose(parts.with_another_baffle(lab.chosen))}
      >
        "Add a baffle"
      </button>
      <button
        class="small"
        disabled={@baffles == 0}
        on.click={lab.choose(parts.without_last_baffle(lab.chosen))}
      >
        "Remove one"
      </button>
    </div>
  </section>
}

view Rack() {
  live loaded = lab.chosen.loading

  <section>
    <h2>"Drag the balls to load the rack"</h2>
    <Sortable
      class="rack"
      label="Rack"
      flow={:across}
      items={flip_rows(@loaded.numbers)}
      id={number => number}
      name={number => "Ball {number}"}
      on.move={rearrange(value)}
    >
      view row(number) {
        <Swatch
          place={@loaded.place_of(number)}
          number={number}
          is_heavy={lab.chosen.heavy.has(number)}
        />
      }
    </Sortable>
    <div class="buttons">
      <button class="small" on.click={load(Loading.in_order())}>"In order"</button>
      <button class="small" on.click={load(@loaded.reversed())}>"Reverse"</button>
      <button class="small" on.click={load(@loaded.shuffled(Random.below(1 << 48)))}>
        "Shuffle"
      </button>
    </div>
  </section>
}

fn load(loaded: Loading) { lab.choose(Setup { ..lab.chosen, loading: loaded }) }

fn rearrange(move: Move<Number>) {
  var shown = flip_rows(lab.chosen.loading.numbers)
  move.apply(edit shown, number => number)
  load(Loading.of(flip_rows(shown)) else panic("a drag lost a ball"))
}
