// How many rows a background job takes in one change.
//
// While memory is full, a change that holds more than a megabyte or so is stopped, and tried again
// later. A change can't see memory or its earlier tries, but it can see that it's late. So a job
// that has fallen behind takes small batches, which are slower, and stays behind until it's done.

const small_size = 100

pub data Batch { size: Size, next_due: Moment }

pub fn plan(usual_size: Size, due: Moment, now: Moment) -> Batch {
  if now < due + 1s { return Batch { size: usual_size, next_due: now + 1ms } }
  Batch { size: min(usual_size, small_size), next_due: due + 1ms }
}
