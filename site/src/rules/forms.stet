// Skies that the page draws by itself, in the forms that real auroras take.
import math { pi, tau }
import random { Rng }
import ./hem { Hem, Point, Stroke }

pub type Form = river | drapery | spiral

// Strokes go no further than this to either side, however wide the window is.
const widest = 16_000.0

// A curtain of this form, with a quiet arc far behind it, to suit a view of this width.
pub fn compose(form: Form, seed: Int, half_width: F64) -> List<Hem> {
  var rng = random.new(seed)
  reach = half_width.clamp(3000.0, widest) * (if rng.chance(0.5) { 1.0 } else { -1.0 })
  main = match form {
    :river => river(edit rng, reach)
    :drapery => drapery(edit rng, reach)
    :spiral => spiral(edit rng, reach)
  }

  [main, distant_arc(edit rng, reach)]
}

// `reach` is how far the view extends to one side, so its sign mirrors a form.
fn distant_arc(edit rng: Rng, reach: F64) -> Hem {
  (rise, phase) = (between(edit rng, 300.0, 700.0), between(edit rng, 0.0, tau))
  traced(
    t => Point.near(
      reach * (1.5 * t - 1.05),
      1050.0 + rise * (pi * t).sin() + 70.0 * (11.0 * t + phase).sin(),
    )
  )
}

// It winds toward the watcher from the horizon, and its bends grow as it nears.
fn river(edit rng: Rng, reach: F64) -> Hem {
  (bends, phase) = (between(edit rng, 2.1, 2.9), between(edit rng, -0.6, 0.6))
  top = between(edit rng, 5600.0, 7000.0)
  traced(
    t => Point.near(
      reach * (1.3 * t - 0.55 + (0.14 + 0.24 * t) * (tau * bends * t + phase).sin()),
      1500.0 + (top - 1500.0) * t.pow(1.45),
    )
  )
}

// It crosses the whole sky, doubling back in folds.
fn drapery(edit rng: Rng, reach: F64) -> Hem {
  (folds, phase) = (between(edit rng, 1.5, 2.0) + reach.abs() / 9000.0, between(edit rng, 0.0, tau))
  (low, climb) = (between(edit rng, 2400.0, 3200.0), between(edit rng, 800.0, 2400.0))
  traced(t => {
    turn = tau * folds * t + phase + 0.7 * (5.0 * t).sin()
    Point.near(
      reach * (2.0 * t - 1.0 - 0.36 / folds * (2.0 * turn).sin()),
      low + climb * t + (380.0 + 420.0 * t) * turn.sin(),
    )
  })
}

// It sweeps in from one side, and winds up on itself.
fn spiral(edit rng: Rng, reach: F64) -> Hem {
  (turns, middle) = (between(edit rng, 1.5, 1.9), between(edit rng, 3900.0, 4700.0))
  traced(t => {
    angle = tau * turns * t - 0.8 * pi
    radius = 1.0 - 0.85 * t
    tail = (1.0 - t).powi(9)
    Point.near(
      reach * (0.15 + 0.62 * radius * angle.cos() - 0.7 * tail),
      middle + 1900.0 * radius * angle.sin() - 300.0 * tail,
    )
  })
}

fn between(edit rng: Rng, low: F64, high: F64) -> F64 { low + (high - low) * rng.float() }

// Draws along a path as a hand would, with `t` going from 0 to 1.
fn traced(path: fn(F64) -> Point) -> Hem {
  steps = 600
  var stroke = Stroke(path(0.0))
  for step in 1..=steps { stroke.sweep_to(path(F64(step) / F64(steps))) }
  stroke.hem() else panic("every form is thousands of units long")
}

test "every form is drawn whole, above the horizon and across the view" (seed: u16) {
  half_width = each(3200.0, 12_000.0, 40_000.0)
  for line in compose(each(Form.all), seed, half_width) {
    expect line.points.size < hem.most_points
    expect line.points.all(point => 900 < point.y < 7500 and F64(point.x.abs()) < half_width * 1.25)
  }
}
