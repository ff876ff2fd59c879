// The words round the chart. The GPU draws the columns behind `#chart`.
import icons { Icon }
import ./chart { Order }
import ./lab
import ./loading { Loading, columns }
import ./naming
import ./numbers { Number }
import ./shares { Row }
import ./swatch { Swatch }
import ./tally { Tally }
import ./trial { Trial }
import ./watching

const row_names: [Str; _] = ["Bottom row", "Second", "Third", "Top row"]

pub view ChartPanel(tested: Trial, loaded: Loading) {
  live numbers = if watching.chart_order == :by_start {
    loaded.numbers
  } else {
    loaded.numbers.sorted()
  }

  tally = tested.tally

  <section class="chart-panel" aria-label="Chart">
    <header>
      <h2>{tally.draws.with_noun("draw", "draws")}</h2>
      <small class="muted">
        // This isn't a tooltip, since one of those keeps the words that it opened with.
        if watching.spotlit is some(number) {
          <b>{describe(number, tally, loaded)}</b>
        } else if tally.draws == 0 {
          "Each machine's winner will land here."
        } else {
          "The line is a fair share, and the band is the usual wobble."
        }
      </small>
      <div class="segmented" role="group" aria-label="Order of the chart">
        <OrderButton order={:by_number} label="By number"/>
        <OrderButton order={:by_start} label="By start"/>
      </div>
    </header>
    // This isn't a live region, since a screen reader would be interrupted many times a second.
    if tested.verdict() is :biased(_) { <p class="named"><span>{naming.words(tested)}</span></p> }
    <div id="chart">
      for number in @numbers {
        <div
          role="img"
          aria-label={describe(number, tally, loaded)}
          tabindex="0"
          on.pointerenter={watching.spotlight(number)}
          on.pointerleave={watching.spotlight(none)}
          on.focus={watching.spotlight(number)}
          on.blur={watching.spotlight(none)}
        >
          match naming.named_side(tested, number) {
            some(:above) => <Icon class="arrow up" name={icons.arrow_up}/>
            some(:below) => <Icon class="arrow down" name={icons.arrow_down}/>
            none => {}
          }
        </div>
      }
    </div>
    <ul class="shares" aria-label="Share of wins by starting row">
      for row, name in row_names key row {
        <li>
          for place in row * columns..(row + 1) * columns {
            <Swatch place={place}/>
          }
          <span>"{name} " <b>{share_of_row(row, tally, loaded)}</b></span>
        </li>
      }
    </ul>
  </section>
}

view OrderButton(order: Order, label: Str) {
  claim lab.start_over never called

  <button
    class="small"
    aria-pressed={watching.chart_order == order}
    on.click={watching.order_chart(order)}
  >
    {label}
  </button>
}

fn describe(number: Number, tally: Tally, loaded: Loading) -> Text {
  wins = tally.wins(number).with_noun("win", "wins")
  "Ball {number}, from row {shares.row_of(number, loaded) + 1}: {wins}"
}

fn share_of_row(row: Row, tally: Tally, loaded: Loading) -> Text {
  percent = shares.percent_from(row, tally, loaded) else return "–"
  "{percent}%"
}
