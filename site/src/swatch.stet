// A ball in the page's own markup, with the same colors as the GPU gives it.
import ./loading { Place }
import ./numbers { Number }
import ./paint

// Without a number, it's a small dot for a legend.
pub view Swatch(place: Place, number: Number? = none, is_heavy: Bool = false) {
  color = paint.color_of(place).to_srgb() * 100

  <span
    class="swatch"
    class.heavy={is_heavy}
    style.background-color="rgb({color.r}% {color.g}% {color.b}%)"
  >
    if number is some(shown) { <b>"{shown}"</b> }
  </span>
}
