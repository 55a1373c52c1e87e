// Rules about several calls. This file is only here for its proofs, and users can't import it.
import ./featureflags { Config, Decision }

// Stands for any functions that a user could pass.
pub data Hooks { holds: fn(Int, Int) -> Bool, key_of: fn(Int) -> Text?, hash: fn([u8]) -> u64 }

pub fn decide(
  config: Config<Int, Int>,
  flag: Str,
  context: Int,
  hooks: Hooks,
) -> Decision<Int, Int> {
  config.decide(
    flag,
    context,
    (c, x) => hooks.holds(c, x),
    x => hooks.key_of(x),
    b => hooks.hash(b),
  )
}
