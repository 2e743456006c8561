// Why a problem got no answer. A number in a case is a position in the list concerned, from 0.
pub type Error =
  | wrong_vector_size(Int)
  | wrong_number_of_weights
  | wrong_number_of_bounds
  | wrong_number_of_costs
  | negative_weight(Int)
  | negative_cost(Int)
  | empty_bounds(Int)
  | negative_limit
  | dependent(Int)
  | not_finite
  | nothing_to_keep
  | nothing_within_limit
  | count_too_large
  | distance_too_large
  | out_of_steps

pub Error is Shown {
  fn text(self) -> Text {
    match self {
      :wrong_vector_size(at) => "vector {at} isn't the same size as the target"
      :wrong_number_of_weights => "there must be one weight for each coordinate, or none at all"
      :wrong_number_of_bounds => "there must be bounds for each vector, or none at all"
      :wrong_number_of_costs => "there must be one cost for each vector, or none at all"
      :negative_weight(at) => "weight {at} is negative"
      :negative_cost(at) => "cost {at} is negative"
      :empty_bounds(at) => "the low bound of count {at} is above its high bound"
      :negative_limit => "max_squared_distance is negative"
      :dependent(at) => "vector {at} is zero or a combination of the others, where it has weight, "
        + "and its count can run on without end, so bounding that count would help"
      :not_finite => "a number is infinite or NaN"
      :nothing_to_keep => "keep must be at least 1"
      :nothing_within_limit => "no combination that the bounds allow is within max_squared_distance"
      :count_too_large => "one of the closest combinations has a count that doesn't fit in an Int"
      :distance_too_large => "a squared distance or the margin doesn't fit in a float"
      :out_of_steps => "the search needs more than max_steps steps"
    }
  }
}
