import featureflags { Arm, Percent, Split }
import ./fixtures/designs { designs, layout }
import ./fixtures/shop { Design }

fn split_of(shares: [(Text, Percent)]) -> Split<Design> {
  Split<Design>.new("s", shares.map(((name, share)) => Arm<Design> {
    name,
    value: :classic,
    share,
  }))
}

test "a new split's arms hold consecutive buckets from 0, in their order" {
  expect layout(designs()) == "a 0-4999, b 5000-7999, c 8000-9999"
  expect layout(split_of([("only", 100)])) == "only 0-9999"
  expect layout(split_of([("z", 0.01), ("y", 99.98), ("x", 0.01)]))
    == "z 0-0, y 1-9998, x 9999-9999"
}

test "an arm at 0% holds no bucket, wherever it stands" {
  split = split_of([("a", 0), ("b", 40), ("c", 0), ("d", 60), ("e", 0)])
  expect layout(split) == "b 0-3999, d 4000-9999" and split.arms.size == 5
}

test "a split is refused unless its shares add up to 100 and its names differ" {
  expect split_of([]) fails :wrong_total(0)
  expect split_of([("a", 50), ("b", 49.99)]) fails :wrong_total(99.99)
  expect split_of([("a", 100), ("b", 100)]) fails :wrong_total(200)
  expect split_of([("a", 50), ("b", 50), ("a", 0)]) fails :duplicate_arm("a")
}
