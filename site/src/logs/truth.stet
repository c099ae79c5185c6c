// How fast the made-up boat really is. The rules never see this, and have to find it in the log.
import ../rules/design { design_speed }
import ./petrel { Sail, Watch }

// The wind that a sail likes best, and how far from it the sail loses a tenth of its speed.
data SweetSpot { knots: F64, knots_range: F64, angle: F64, angle_range: F64 }

table sweet_spot(sail: Sail) -> SweetSpot {
  :j1 => SweetSpot { knots: 8.0, knots_range: 11.0, angle: 48.0, angle_range: 45.0 }
  :j2 => SweetSpot { knots: 17.0, knots_range: 11.0, angle: 58.0, angle_range: 52.0 }
  :j3 => SweetSpot { knots: 26.0, knots_range: 11.0, angle: 70.0, angle_range: 66.0 }
  :c0 => SweetSpot { knots: 8.0, knots_range: 13.0, angle: 92.0, angle_range: 36.0 }
  :a3 => SweetSpot { knots: 14.0, knots_range: 13.0, angle: 124.0, angle_range: 36.0 }
  :a2 => SweetSpot { knots: 12.0, knots_range: 16.0, angle: 162.0, angle_range: 36.0 }
  :a5 => SweetSpot { knots: 25.0, knots_range: 12.0, angle: 148.0, angle_range: 44.0 }
}

// The share of her speed that the boat loses by flying a sail outside its sweet spot.
pub fn mismatch(sail: Sail, knots: F64, angle: F64) -> F64 {
  spot = sweet_spot(sail)
  off_in_speed = (knots - spot.knots) / spot.knots_range
  off_in_angle = (angle - spot.angle) / spot.angle_range
  min(0.5, 0.1 * (off_in_speed * off_in_speed + off_in_angle * off_in_angle))
}

// How much trimming a sail needs, from 0 to 1. Waves, darkness and a rusty crew cost it that much.
table fussiness(sail: Sail) -> F64 {
  :a2        => 1.0
  :a3        => 0.7
  :j1 or :c0 => 0.45
  :j2 or :a5 => 0.2
  :j3        => 0.0
}

table rustiness(watch: Watch) -> F64 {
  :ines  => -0.02
  :tomas => 0.035
  :mere  => 0.0
}

pub data Conditions { knots: F64, angle: F64, wave_meters: F64, is_night: Bool, watch: Watch }

pub fn true_speed(sail: Sail, now: Conditions) -> F64 {
  darkness = if now.is_night { 0.05 } else { 0.0 }
  trim = fussiness(sail) * (0.035 * (now.wave_meters - 1.5) + darkness + rustiness(now.watch))
  slamming = 0.02 * now.wave_meters * max(0.0, 1.0 - now.angle / 120.0)
  design_speed(now.knots, now.angle)
    * (1.04 - mismatch(sail, now.knots, now.angle) - trim - slamming)
}
