// Stet proves the modules that this file imports. They hold the laws about several calls, and are
// only here for their proofs, so users can't import them.

must be proved

import ./laws/bypass
import ./laws/rates
import ./laws/records
import ./laws/reopening
import ./laws/whole_events
import ./prescale
