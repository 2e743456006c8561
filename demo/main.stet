// A program that uses the package. It mixes a plant feed from whole scoops of three fertilizers.

import wholefit { Answer, Bounds }

const fertilizers: List<Text> = ["all-purpose", "bloom", "tomato"]

// Grams of nitrogen, phosphorus and potassium.
const scoops: List<List<F64>> = [[5.0, 4.5, 5.0], [3.5, 6.0, 4.5], [4.0, 4.0, 7.5]]
const wanted = [40.0, 50.0, 55.0]

fn describe(answer: Answer<F64>) -> Text {
  amounts = List.filled_by(fertilizers.size, i => "{answer.counts[i]} {fertilizers[i]}")
  "{amounts.join(", ")}: off by {answer.squared_distance.sqrt().to_fixed(2)} g"
}

fn main() {
  // A scoop can't be taken back out, and there are only four left of the last.
  bounds = [Bounds { low: 0 }, Bounds { low: 0 }, Bounds { low: 0, high: 4 }]
  fit = wholefit.solve_real(scoops, wanted, bounds: bounds, keep: 3)

  for rank, answer in fit.answers { Console.print("{rank + 1}. {describe(answer)}") }
  if fit.margin is some(margin) {
    Console.print("The winner's squared error is {margin} less than the runner-up's.")
  }

  if fit.rounded is some(rounded) { Console.print("Rounding gives {describe(rounded)}") }
}
