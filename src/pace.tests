with Pace = Ledger()

const early = MatrixId(1)
const late = MatrixId(2)

test "a checkpoint waits only for what was discarded before it was begun" {
  Pace.catch_up(late)
  expect Pace.try_to_spend(early, 1 << 20) and not Pace.is_sweep_wanted()
  expect not Pace.try_to_spend(late, 1) and Pace.is_sweep_wanted()
  Pace.catch_up(MatrixId(3))
  expect Pace.try_to_spend(late, 1 << 20) and not Pace.is_sweep_wanted()
}

test "space that's freed lets in as many waiting pieces as fit in it" {
  _ = tasks.all(
    () => tasks.each_index(5, _ => wait_for_space(late, 2 * block_size)),
    () => {
      _ = tasks.sleep(1s)
      Pace.add_freed(6 * block_size)
      _ = tasks.sleep(1s)
      expect Pace.try_to_spend.calls.count(call => call.result == true) == 3
      Pace.catch_up(MatrixId(3))
    },
  )
}
