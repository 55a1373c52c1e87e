// What `hand_over` needs for its proof.
part of division

proof fn excesses_balance(
  held: [BucketCount],
  wanted: [BucketCount],
  spare: [BucketCount],
  needed: [BucketCount],
) {
  require wanted.size == held.size and spare.size == held.size and needed.size == held.size
  require every arm in 0..held.size {
    spare[arm] == max(held[arm] - wanted[arm], 0) and needed[arm] == max(wanted[arm] - held[arm], 0)
  }

  claim spare.sum() - needed.sum() == held.sum() - wanted.sum()
  claim needed.sum() <= wanted.sum()

  if held.size > 0 {
    last = held.size - 1
    excesses_balance(held[..last], wanted[..last], spare[..last], needed[..last])
  }
}
