import decimal

test split {
  1000, [3, 2, 1] => [500, 333, 167]
  100, [1, 1, 1]  => [34, 33, 33]
  2, [1, 1, 1]    => [1, 1, 0]
  1, [1, 2, 2]    => [0, 1, 0]
  2, [1, 2, 1]    => [1, 1, 0]
}

type TotalWeight = Int where 1 <= it <= 200_000_000

test "it agrees with the library, which divided the fees of earlier releases" (
  fee: Fee,
  first: TotalWeight,
  rest: List<TotalWeight>,
) {
  weights = ([first] + rest).map(weight => Int(weight))
  expect some(split(fee, weights)) == decimal.split_by_weights(fee, weights)
}
