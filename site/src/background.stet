// A sky takes up to half a second to paint, which would freeze the page if it did that itself.
import worker

// If no worker can be loaded, the page does the work after all.
pub fn compute<R: Owned + Copy>(work: pure fn() -> R uses nothing) -> R {
  (await worker.run(work)) else work()
}
