// Finds the air pressure in every space, such that as much air leaves each one as enters it.
import ./kiln { Space, space_count }

// Air flows along a duct at its `ease` times the difference in pressure between its ends.
pub data Duct { from: Space, to: Space, ease: F64 }

// A space that's sealed off has no pressure of its own. A leak far too small to notice gives it
// one.
const leak = 0.000000001

// The firebox is held at 1, and the open air at 0.
pub fn pressures(ducts: [Duct]) -> List<F64> {
  solve(List.filled_by(space_count, space => balance(space, ducts)))
}

// One space's equation: a weight for each space's pressure, and then what those must add up to.
fn balance(space: Space, ducts: [Duct]) -> List<F64> {
  var equation = List.filled(space_count + 1, 0.0)
  if space == kiln.firebox or kiln.is_outdoors(space) {
    equation[space] = 1.0
    equation[space_count] = if space == kiln.firebox { 1.0 } else { 0.0 }
    return equation
  }

  equation[space] = leak
  for duct in ducts {
    if duct.from != space and duct.to != space { continue }
    other = if duct.from == space { duct.to } else { duct.from }
    equation[space] += duct.ease
    equation[other] -= duct.ease
  }

  equation
}

// This is Gaussian elimination. Each equation's own weight is its largest, so none need be swapped.
fn solve(take equations: List<List<F64>>) -> List<F64> {
  size = equations.size
  for pivot in 0..size {
    for below in pivot + 1..size {
      factor = equations[below][pivot] / equations[pivot][pivot]
      if factor == 0.0 { continue }
      for at in pivot..=size { equations[below][at] -= factor * equations[pivot][at] }
    }
  }

  var answers = List.filled(size, 0.0)
  for row in reverse 0..size {
    var rest = equations[row][size]
    for at in row + 1..size { rest -= equations[row][at] * answers[at] }
    answers[row] = rest / equations[row][row]
  }

  answers
}
