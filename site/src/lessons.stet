// Setups to start from, each of which has something to show.
import vectors { vec2 }
import ./chamber { Baffle, Blower, Tube }
import ./setup { Setup }

pub table Lesson | label: Str      | question: Str {
  well_mixed     | "Well mixed"    | "Can six seconds of air wipe out the loading order?"
  rushed         | "Rushed"        | "Which starting places win after two seconds?"
  nearly_enough  | "Nearly enough" | "It looks mixed. How many draws until the test disagrees?"
  weighted       | "Three heavy"   | "How long can three heavy balls go unnoticed?"
  baffled        | "Baffled"       | "Do baffles help the mixing, or get in its way?"
  lopsided       | "Lopsided"      | "Does a crooked machine mix as well as a straight one?"
}

pub fn Lesson.setup(self) -> Setup {
  match self {
    :well_mixed => Setup {}
    :rushed => Setup { mixing_tenths: 20 }
    :nearly_enough => Setup { mixing_tenths: 35 }
    :weighted => Setup { heavy: [4, 11, 17] }
    :baffled => Setup {
      mixing_tenths: 50,
      baffles: [
        Baffle { from: vec2(-0.75, -0.6), to: vec2(-0.55, -0.42) },
        Baffle { from: vec2(0.75, -0.6), to: vec2(0.55, -0.42) },
      ],
    }
    :lopsided => Setup {
      blower: Blower { bearing: 0.9 },
      tube: Tube { axis: vec2(-0.8, -0.6) },
      baffles: [Baffle { from: vec2(-0.1, -0.15), to: vec2(0.35, -0.55) }],
    }
  }
}
