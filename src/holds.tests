import sim

with Holds = Ledger.new(), Gate = semaphore.Semaphore.new(1)

fn hold_of_100(least: Int, most: Int) -> Hold? { hold(least, most, bytes => bytes <= 100) }

test "a hold is as large as it can be, and is refused if the least doesn't fit" {
  expect hold_of_100(10, 100)?.bytes == 100
  expect hold_of_100(10, 1_000)?.bytes is some(88..=100)
  expect hold_of_100(100, 1_000)?.bytes == 100
  expect hold_of_100(101, 1_000) is none
}

test "requests at once never hold more than there's room for, and none is refused for the others" {
  sizes = [60, 30, 100, 5, 60]
  simulate(only: [], () => {
    _ = tasks.map(sizes, size => {
      held = hold_of_100(size, size) else panic("it would have fitted later")
      _ = tasks.sleep(1s)
      expect held.bytes <= Holds.total() <= 100
    })
  })

  expect Holds.total() == 0
}

test "a request that's stopped gives up its hold" {
  sim.allow_panics(1)
  expect tasks.isolated(() => {
    _held = hold_of_100(100, 100)
    panic("stopped")
  }) fails tasks.StopReport { .. }

  expect Holds.total() == 0
}
