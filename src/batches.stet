// Runs the work that makes room, which has to get done even when memory is full.
import tasks

// Calls `step` with a batch's size for as long as it's needed. When memory is full, the runtime
// stops a step that uses much of it, so the next batch is smaller.
pub fn run<E: Copy>(usual_size: Size, is_needed: fn() -> Bool, step: concurrent fn(Size) fails E) {
  var size = usual_size
  while not tasks.is_canceled() and is_needed() {
    batch = size
    size = min(2 * batch, usual_size)
    tasks.isolated(() => step(batch)) catch tasks.StopReport(report) {
      if batch <= 1 { fail report }
      size = batch.ceil_div(8)
    }
  }
}
