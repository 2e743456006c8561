// Problems that several files of tests use.

// Of three ingredients. The README mixes both of these sets.
pub const eight_scoops: List<List<Int>> = [
  [50, 45, 50],
  [35, 60, 45],
  [40, 40, 75],
  [92, 0, 0],
  [0, 0, 104],
  [21, 83, 0],
  [67, 12, 29],
  [13, 27, 88],
]

pub const eight_scoops_target: List<Int> = [903, 757, 1011]

pub const five_scoops: List<List<F64>> = [
  [5.0, 4.5, 5.0],
  [3.5, 6.0, 4.5],
  [4.0, 4.0, 7.5],
  [9.2, 0.0, 0.0],
  [0.0, 0.0, 10.4],
]

pub const five_scoops_target: List<F64> = [47.0, 41.0, 66.0]

// The edges of a cube, each 2 long. All 2^size of its corners are equally far from its middle.
pub fn cube(size: Size) -> List<List<Int>> {
  List.filled_by(size, i => List.filled_by(size, axis => 2 * Int(axis == i)))
}

pub fn cube_middle(size: Size) -> List<Int> { List.filled(size, 1) }
