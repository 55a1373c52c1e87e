// What's hashed must never change, since that would move every subject to another bucket.
import featureflags { Config, Experiment, Flag, Layer, Rollout, Rule }
import xxh

// A subject's bucket in a layer, and in a rollout, that both have this salt.
fn buckets(salt: Str, key: Str, hash: pure fn([u8]) -> u64) -> (Int?, Int?) {
  var layer = Layer.new("pages", salt)
  layer.add("all", 100)
  rule = Rule<Bool, Int> {
    name: "trial",
    value: true,
    experiment: Experiment { layer: "pages", name: "all" },
    rollout: Rollout { percent: 100, salt },
  }

  config = Config<Bool, Int>.build([Flag { name: "cart", default: false, rules: [rule] }], [layer])
  attempt = config.decide("cart", key, (_, _) => true, each => copy each, hash).verdict.attempts[0]
  (attempt.layer?.bucket, attempt.rollout?.bucket)
}

test "the salt and the key are hashed byte for byte, after the salt's size in bytes" {
  (salt, key, hashed) = each(
    ("été", "42", "5:été:42"),
    ("🧂", "鍵", "4:🧂:鍵"),
    ("Spring-Sale-27", "Ann@Example.COM", "14:Spring-Sale-27:Ann@Example.COM"),
    (" s ", "\t007 \n", "3: s :\t007 \n"),
    ("", "", "0::"),
    ("a:b", "c", "3:a:b:c"),
    ("a", "b:c", "1:a:b:c"),
  )

  expect buckets(salt, key, bytes => {
    if bytes == "layer:{hashed}".bytes { return 1 }
    if bytes == "rollout:{hashed}".bytes { 2 } else { 0 }
  }) == (1, 2)
}

test "any salt and key are hashed whole, however long they are" (salt: Text, key: Text) {
  times = each(1, 500)
  (long_salt, long_key) = (salt.repeat(times), key.repeat(times))
  hashed = "{long_salt.bytes.size}:{long_salt}:{long_key}"
  expect buckets(long_salt, long_key, bytes => xxh.xxh64(bytes))
    == (Int(xxh.xxh64("layer:{hashed}") % 10_000), Int(xxh.xxh64("rollout:{hashed}") % 10_000))
}

test "a bucket is the last four digits of all 64 bits of the hash" {
  expect buckets("s", "k", _ => 18_446_744_073_709_551_615) == (1615, 1615)
}
