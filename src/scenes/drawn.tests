// Types whose values are generated for the scenes of several files.
import server/scenarios { wait }
import ./client { begin, put, save, send }

pub type OneToThree = Int where 1 <= it <= 3
pub type Half = Int where 0 <= it <= 1

// Each is about "job". `save` sends both pieces of a step, and `save_half` just the first.
pub type Work = save(OneToThree) | save_half(OneToThree) | abandon(OneToThree) | drop | pause
pub type SomeWork = List<Work> where it.size <= 4

// Any of the requests may be refused.
pub fn Work.attempt(self) {
  match self {
    :save(step) | :save_half(step) => {
      _ = begin("job 1 {step}", :two_bytes)
      _ = put("job 1 {step} 0,0 0", "a")
      if self is :save(_) { _ = put("job 1 {step} 0,1 0", "b") }
    }
    :abandon(step) => _ = send("ABANDON job 1 {step}")
    :drop => _ = send("DROP job")
    :pause => wait(3s)
  }
}
