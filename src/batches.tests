// The sizes of a job's first 100 batches, if it starts that late and each one takes 50 ms.
fn sizes(delay: Duration) -> List<Size> {
  var due = Moment.epoch(), now = Moment.epoch() + delay
  var taken: List<Size> = []
  for _ in 0..100 {
    batch = plan(1_000, due, now)
    expect due < batch.next_due <= now + 1ms
    taken.push(batch.size)
    due = batch.next_due
    now += 50ms
  }

  taken
}

test "a job that keeps up takes whole batches, however long it runs" {
  expect sizes(each(0ms, 999ms)).all(size => size == 1_000)
}

test "a job that has fallen behind takes small batches to its end" {
  expect sizes(each(1s, 720h)).all(size => size == 100)
}
