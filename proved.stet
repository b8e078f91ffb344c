// Laws about several calls. This file is only here for its proofs, and users can't import it.

must be proved

import ./prescale { Problem, Run }

// Every run's record can be replayed, and gives back that very run.
pub fn replay_own_record(run: Run) -> Run fails Problem {
  claim succeeds and result == run

  Run.replay(run.menu, run.record())
}
