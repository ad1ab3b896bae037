import lanczos { End, Request }
import random
import ./model { Matrix, random_vector }

type Shape = uniform | decaying | near_ties | low_rank

// All of the values are between -1 and 1.
fn draw_spectrum(shape: Shape, size: Size, tolerance: F64, edit rng: random.Rng) -> List<F64> {
  List.filled_by(size, i => match shape {
    :uniform => F64(rng.between(-20, 20)) / 20.0
    :decaying => (-0.7).powi(i)
    :near_ties => F64(rng.between(-2, 2)) / 3.0 + tolerance * rng.float()
    :low_rank => if i < 3 { rng.float() } else { 0.0 }
  })
}

test "awkward spectra are solved at loose and tight tolerances" (
  shape: Shape,
  end: End,
  seed: u32,
) {
  var rng = random.new(seed)
  size = 20 + rng.below(20)
  count = 1 + rng.below(12)
  tolerance = (0.1).powi(3 + rng.below(11))
  request = Request { count, end, tolerance, basis_limit: count + 4 + rng.below(20) }
  matrix = Matrix.with_spectrum(draw_spectrum(shape, size, tolerance, edit rng), seed)
  solution = matrix.find(random_vector(size, seed), request)
  matrix.expect_solved(request, solution)
}
