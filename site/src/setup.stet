// Everything that a teacher or a pupil can choose about the machine.
import json { Json }
import ./chamber { Baffle, Blower, Tube }
import ./loading { Loading }
import ./numbers { Number }

pub type MixingTenths = Int where 0 <= it <= 100
pub type ExtraPercent = Int where 1 <= it <= 100

// The blower runs for `mixing_tenths` tenths of a second before the tube opens. Each ball in
// `heavy` weighs `extra_percent` more than the others.
pub data Setup {
  loading: Loading = Loading.in_order(),
  mixing_tenths: MixingTenths = 60,
  heavy: List<Number> = [],
  extra_percent: ExtraPercent = 30,
  blower: Blower = Blower {},
  tube: Tube = Tube {},
  baffles: List<Baffle> = [],
}

pub Setup is Json

// An ordinary ball's mass is 1.
pub fn Setup.mass_of(self, number: Number) -> F64 {
  claim if @heavy.has(number) {
    (result * 100.0 - F64(100 + @extra_percent)).abs() <= 1e-9
  } else {
    result == 1.0
  }

  if @heavy.has(number) { 1.0 + F64(@extra_percent) / 100.0 } else { 1.0 }
}

pub fn Setup.with_weight(self, number: Number, is_heavy: Bool) -> Setup {
  claim every ball: Number {
    result.heavy.has(ball) == if ball == number { is_heavy } else { @heavy.has(ball) }
  }

  claim identical(result, Setup { ..self, heavy: result.heavy })

  others = @heavy.filter(other => other != number)
  Setup { ..self, heavy: if is_heavy { (others + [number]).sorted() } else { others } }
}
