// Does long work on another thread, so that other clients are served meanwhile.
import cores
import ./refusal { Refusal }

pub fn compute<R: Copy + Owned>(work: pure fn() -> R fails Refusal) -> R fails Refusal {
  cores.compute(work) else fail refusal.stopping()
}
