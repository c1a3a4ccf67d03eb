// The warnings of refused snapshots that begin each reply. Only the latest of each kind is kept,
// whichever service it's about. The marks on lines of `services` are in marks.stet.
//
// These are kept apart from the collector, which can't be changed when memory is short.
import addr { Endpoint }
import ./snapshot { Counter }

pub data FullWarning { service: Text, at: MonotonicTime }
pub data BadWarning { sender: Endpoint, reason: Text, at: MonotonicTime }
pub data StaleWarning { service: Text, boot: Counter, kept_boot: Counter, at: MonotonicTime }

pub data Warnings {
  full: FullWarning? = none,
  bad: BadWarning? = none,
  stale: StaleWarning? = none,
}

pub shared port WarningBoard = Warnings { warn_of_full, warn_of_bad, warn_of_stale, recent }

fn Warnings.warn_of_full(edit self, take full: FullWarning) { @full = full }

fn Warnings.warn_of_bad(edit self, take bad: BadWarning) { @bad = bad }

// Only a lower boot is warned of. Within one boot, a stale snapshot is only late or repeated, and
// newer ones still get in.
fn Warnings.warn_of_stale(edit self, take stale: StaleWarning) {
  if stale.boot < stale.kept_boot { @stale = stale }
}

// Leaves out a warning once `expiry` has passed since its refusal.
fn Warnings.recent(self, now: MonotonicTime, expiry: Duration) -> Warnings {
  Warnings {
    full: if @full is some(full) and now - full.at < expiry { full } else { none },
    bad: if @bad is some(bad) and now - bad.at < expiry { bad } else { none },
    stale: if @stale is some(stale) and now - stale.at < expiry { stale } else { none },
  }
}
