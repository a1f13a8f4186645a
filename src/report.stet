// How the recorded recitals of a run-through went.
import ./recital { Recital }
import ./walk { Stop }

// An item that had a slip. If she went back and recited it again, it has the slips of each time.
pub data Stumble { stop: Stop, slips: Set<Size> }

pub type Report {
  pub readonly recited: Size = 0,  // words, as is the next
  pub readonly right: Size = 0,
  pub readonly stumbles: List<Stumble> = [],  // in the order of their list
}

pub fn Report.new() -> Report { Report {} }

pub fn Report.add(edit self, stop: Stop, recital: Recital) {
  @recited += recital.words.size
  @right += recital.words.size - recital.slips.size
  if recital.slips.is_empty() { return }

  at = @stumbles.partition_point(stumble => stumble.stop.line < stop.line)
  if @stumbles.get(at)?.stop != stop { @stumbles.insert(at, Stumble { stop, slips: Set() }) }
  @stumbles[at].slips.extend(recital.slips)
}
