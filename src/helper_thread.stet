// Runs long work on a helper thread, so that the server keeps answering meanwhile.
import cores

// It's a map of one item, since unlike `cores.compute`, that still answers if the task is canceled.
pub inline fn run<R: Copy + Owned>(work: concurrent fn() -> R) -> R {
  cores.map([0], _ => work())[0]
}
