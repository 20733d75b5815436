// The discrete Fourier transform of real samples.
import math { tau }

pub data Complex { re: F64, im: F64 }

fn Complex.plus(self, other: Complex) -> Complex {
  Complex { re: @re + other.re, im: @im + other.im }
}

fn Complex.times(self, other: Complex) -> Complex {
  Complex { re: @re * other.re - @im * other.im, im: @re * other.im + @im * other.re }
}

pub fn Complex.scaled(self, factor: F64) -> Complex {
  Complex { re: @re * factor, im: @im * factor }
}

pub fn Complex.power(self) -> F64 { @re * @re + @im * @im }

// Any length can be transformed, but it's only quick if the length has just small factors.
pub fn is_quick_length(length: Int) -> Bool {
  require length >= 1

  var rest = length
  for factor in [2, 3, 5, 7] {
    while rest % factor == 0 { rest /= factor }
  }

  rest == 1
}

// Transforms lists of one length.
pub type Plan { roots: List<Complex> }

pub fn Plan.new(length: Size) -> Plan {
  roots = List.filled_by(length, i => {
    angle = -tau * F64(i) / F64(length)
    Complex { re: angle.cos(), im: angle.sin() }
  })

  Plan { roots }
}

pub fn Plan.spectrum(self, values: [F64]) -> List<Complex> {
  @transform(values.map(value => Complex { re: value, im: 0.0 }))
}

// Undoes `spectrum`.
pub fn Plan.samples(self, spectrum: [Complex]) -> List<F64> {
  conjugates = spectrum.map(term => Complex { re: term.re, im: -term.im })
  @transform(conjugates).map(term => term.re / F64(spectrum.size))
}

// This is Stockham's form of the fast transform, which makes one pass for each prime factor.
fn Plan.transform(self, take terms: List<Complex>) -> List<Complex> {
  require terms.size == @roots.size

  var current = terms, next = List.filled(@roots.size, Complex { re: 0.0, im: 0.0 })
  var stride = 1, factor = 2
  while stride < @roots.size {
    while (@roots.size / stride) % factor != 0 { factor += 1 }
    @split(current, edit next, stride, factor)
    swap(edit current, edit next)
    stride *= factor
  }

  current
}

// Splits each of `stride` interleaved transforms into `factor` shorter ones.
fn Plan.split(self, input: [Complex], edit output: [Complex], stride: Int, factor: Int) {
  part = input.size / factor
  for branch in 0..factor {
    weights = List.filled_by(factor, i => @roots[(i * branch % factor) * part])
    for start in 0..part by stride {
      twiddle = @roots[start * branch]
      for lane in 0..stride {
        var sum = input[start + lane]
        for i in 1..factor {
          sum = sum.plus(input[start + lane + i * part].times(weights[i]))
        }

        output[start * factor + branch * stride + lane] = sum.times(twiddle)
      }
    }
  }
}

test "the transform matches its definition, and can be undone" {
  length = each(1..=64)
  values = List.filled_by(length, i => F64((i * i * 7 + 3) % 11))
  plan = Plan(length)
  spectrum = plan.spectrum(values)
  for frequency, term in spectrum {
    var re = 0.0, im = 0.0
    for time, value in values {
      angle = tau * F64(frequency * time) / F64(length)
      re += value * angle.cos()
      im -= value * angle.sin()
    }

    expect term.re.is_near(re, 1e-9) and term.im.is_near(im, 1e-9)
  }

  for time, value in plan.samples(spectrum) { expect value.is_near(values[time], 1e-9) }
}

test is_quick_length {
  1    => true
  840  => true
  1100 => false
}
