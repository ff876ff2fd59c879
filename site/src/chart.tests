import random
import ./naming { Side }
import ./tally { tally_of }

test "the scale always has room for the tallest pile" (first: u8, second: u8, rest: u8) {
  tally = tally_of(first, second, rest)
  tallest = F32(max(first, max(second, rest)))
  expect tallest < capacity_for(tally) < max(tallest * 1.8, 17)
}

test "a column holds exactly one bead for each win" {
  (wins, capacity) = each((0, 16), (1, 16), (7, 16), (16, 16), (23, 64), (61, 64))

  // A column of 40 by 160 has 2 beads to a row at a capacity of 16, and 4 at 64.
  column = Column {
    foot: vec2(20, 160),
    size: vec2(40, 160),
    wins: F32(wins),
    capacity: F32(capacity),
    color: white,
  }

  bead = if capacity == 16 { 20 } else { 10 }
  var beads = 0
  for x in bead / 2..40 by bead {
    for y in bead / 2..160 by bead {
      if column.color_at(vec2(F32(x), F32(y)), 1).a > 0.9 { beads += 1 }
    }
  }

  expect beads == wins
}

test "in fair raffles, about one pile in 20 lies outside the band" {
  var rng = random.new(1), outside = 0
  for _ in 0..200 {
    var tally = Tally()
    for _ in 0..2000 { tally.add(rng.between(1, ball_count)) }
    outside += tally.counts.count(
      wins => (F32(wins) - fair_share(tally)).abs() > usual_wobble(tally)
    )
  }

  expect 150 < outside < 250
}

test "the band that's drawn is the one that balls are named by" {
  // Ball 1 has every number of wins up to well past the band, at 200 draws and at 1,900 among
  // others.
  draws = each(200, 241, 777, 1900, 7600)
  for wins in 0..draws / 8 {
    tally = tally_of(wins, draws - wins, 0)
    gap = F32(wins) - fair_share(tally)

    // A thousandth of a win can't be seen, and allows for rounding on the very edge.
    is_outside = gap.abs() > usual_wobble(tally) + 0.001
    side: Side = if gap > 0 { :above } else { :below }
    expect naming.side_of_band(tally, 1) == if is_outside { some(side) } else { none }
  }
}
