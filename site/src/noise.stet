// Smooth random bumps in three dimensions. They're looked up in a small lattice, since hashing each
// point, as extra/perlin does, held the page up for over a second in a browser.
import random

const side = 32

pub type Noise { lattice: List<F64> }

pub fn Noise.new(seed: u64) -> Noise {
  var rng = random.new(seed)
  Noise { lattice: List.filled_by(side * side * side, _ => 2.0 * rng.float() - 1.0) }
}

// Adds up layers of bumps, each twice as fine as the last. The sum is mostly between -0.5 and 0.5.
pub fn Noise.layered(self, x: F64, y: F64, z: F64, layers: Size, roughness: F64) -> F64 {
  var sum = 0.0, scale = 1.0, weight = 1.0 - roughness
  for layer in 0..layers {
    // The shift keeps every coordinate above zero, and the layers' lattices out of line.
    shift = 1000.0 + 5.37 * F64(layer)
    sum += weight * @sample(scale * x + shift, scale * y + shift, scale * z + shift)
    scale *= 2.0
    weight *= roughness
  }

  sum
}

fn Noise.sample(self, x: F64, y: F64, z: F64) -> F64 {
  (i, j, k) = (cell(x), cell(y), cell(z))
  (u, v) = (eased(x), eased(y))
  near = blend(@along(i, j, k, u), @along(i, j + 1, k, u), v)
  far = blend(@along(i, j, k + 1, u), @along(i, j + 1, k + 1, u), v)
  blend(near, far, eased(z))
}

fn Noise.along(self, i: Size, j: Size, k: Size, share: F64) -> F64 {
  row = (k % side * side + j % side) * side
  blend(@lattice[row + i % side], @lattice[row + (i + 1) % side], share)
}

fn cell(position: F64) -> Size { position.to_int_clamped(0, 10_000) }

fn eased(position: F64) -> F64 {
  part = position - position.floor()
  part * part * (3.0 - 2.0 * part)
}

pub fn blend(a: F64, b: F64, share: F64) -> F64 { a + (b - a) * share }
