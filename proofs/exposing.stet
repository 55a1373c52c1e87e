// What `exposures_are_real` needs for its proof.
part of proved

proof fn right_verdict_has_real_exposure(
  verdict: Verdict<Int, Int>,
  decision: Decision<Int, Int>,
  config: Config<Int, Int>,
  flag: Str,
  context: Int,
  hooks: Hooks,
) {
  require is_right(verdict, decision, config, flag, context, hooks)
  claim has_real_exposure(verdict, config, context, hooks)
}
