// The pupils' controls, for spoiling a raffle.
import ./lab
import ./loading { flip_rows }
import ./numbers { Number }
import ./setup { Setup }
import ./swatch { Swatch }
import ./wording

pub view Tampering() {
  live setup = lab.chosen

  <section>
    <label>
      <span>
        "Mixing time" <output>{wording.mixing_time(@setup)}</output>
      </span>
      <input
        type="range"
        aria-label="Mixing time"
        min="0"
        max="100"
        value={@setup.mixing_tenths}
        on.input={lab.choose(Setup { ..@setup, mixing_tenths: value })}
      />
    </label>
  </section>
  <section>
    <h2>"Pick balls to make heavier"</h2>
    <div class="balls">
      for number in flip_rows(@setup.loading.numbers) { <WeightButton number={number}/> }
    </div>
    <label>
      <span>"Extra weight" <output>"+{@setup.extra_percent}%"</output></span>
      <input
        type="range"
        aria-label="Extra weight"
        min="1"
        max="100"
        value={@setup.extra_percent}
        disabled={@setup.heavy.is_empty()}
        on.input={lab.choose(Setup { ..@setup, extra_percent: value })}
      />
    </label>
  </section>
}

view WeightButton(number: Number) {
  live is_heavy = lab.chosen.heavy.has(number)

  <button
    class="plain"
    aria-label="Make ball {number} heavy"
    aria-pressed={@is_heavy}
    on.click={lab.choose(lab.chosen.with_weight(number, not @is_heavy))}
  >
    <Swatch place={lab.chosen.loading.place_of(number)} number={number} is_heavy={@is_heavy}/>
  </button>
}
