// Draws the divergence curve in characters, so that a reader can judge the fit by eye.
import ./divergence { Curve }
import ./exponent { Estimate }

const width = 64
const height = 12

pub fn draw(curve: Curve, estimate: Estimate) -> Text {
  levels = curve.levels[..shown_count(curve, estimate)]
  var low = curve.unrelated_level - 1.0, high = curve.unrelated_level
  for level in levels { (low, high) = (min(low, level), max(high, level)) }

  var rows = List.filled(height, List<u8>.filled(width, ' '))
  rows[row_of(curve.unrelated_level, low, high)].fill('-')
  last = levels.size - 1
  for i, level in levels {
    edit cell = rows[row_of(level, low, high)][i * (width - 1) / max(last, 1)]
    is_fitted = estimate is :fitted(stretch) and stretch.first <= i <= stretch.last
    if is_fitted { cell = '*' } else if cell != '*' { cell = '.' }
  }

  var out = "Mean ln distance between neighbors (* straight stretch, --- unrelated points)\n"
  for at, row in rows {
    label = if at == 0 { high.to_fixed(1) } else if at == height - 1 { low.to_fixed(1) } else { "" }
    out.add("{label.pad_start(6)} |{row.utf8_lossy().trim_end()}\n")
  }

  end = curve.time_at(last).with_noun("sample", "samples")
  out + "       +{"-".repeat(width)}\n        0{end.pad_start(width - 1)}\n"
}

// A long plateau would squeeze the stretch into a corner.
fn shown_count(curve: Curve, estimate: Estimate) -> Int {
  :fitted(stretch) = estimate else return curve.levels.size
  min(2 * stretch.last + 1, curve.levels.size)
}

fn row_of(level: F64, low: F64, high: F64) -> Int {
  ((high - level) / (high - low) * F64(height - 1)).round().to_int() else panic("levels are finite")
}
