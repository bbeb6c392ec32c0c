// Each kind of type has to be the same as its copy, or a pool of workers isn't searched as a group.
fn expect_told_apart<T: Comparable + Copy>(one: T, other: T) {
  expect one.is_same_as(copy one) and other.is_same_as(copy other)
  expect not one.is_same_as(other) and not other.is_same_as(one)
}

data Gauge { name: Text, level: F64 }
type Sample = missing | low(F64) | high(F64)
pub type Hidden { code: Int }

test "floats are compared by their bits, wherever they are" {
  expect_told_apart(0.0, -0.0)
  expect_told_apart(F32(0.0), F32(-0.0))
  expect_told_apart(0.0 / 0.0, 0.0)
  expect_told_apart([1.0, 0.0], [1.0, -0.0])
  expect_told_apart([1.0, 0.0].list(), [1.0, -0.0].list())
  expect_told_apart([1.0, 0.0].list(), [1.0].list())
  expect_told_apart((1, 0.0), (1, -0.0))
  expect_told_apart(Box.of(0.0), Box.of(-0.0))
  expect_told_apart(Frozen.of(0.0), Frozen.of(-0.0))
  expect_told_apart(Gauge { name: "a", level: 0.0 }, Gauge { name: "a", level: -0.0 })
  expect_told_apart(Sample.low(0.0), each(Sample.low(-0.0), Sample.high(0.0), Sample.missing))
  expect_told_apart(Map.of_pairs([(1, 0.0)]), Map.of_pairs([(1, -0.0)]))
}

test "Sets and Maps are compared in order" {
  expect_told_apart(Set.of([1, 2]), each(Set.of([2, 1]), Set.of([1])))
  expect_told_apart(
    Map.of_pairs([(1, 5), (2, 5)]),
    each(Map.of_pairs([(2, 5), (1, 5)]), Map.of_pairs([(1, 5)])),
  )
}

test "any Key can be compared" {
  expect_told_apart(u8(1), u8(2))
  expect_told_apart("a", "b")
  expect_told_apart(1s, 2s)
  expect_told_apart(Hidden { code: 1 }, Hidden { code: 2 })
}
