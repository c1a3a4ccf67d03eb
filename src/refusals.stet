// The latest snapshot that was refused as full, the latest as bad, and the latest for a boot that's
// lower than the kept one, to warn operators of.
//
// These are kept apart from the collector, which can't be changed when memory is short.
import addr { Endpoint }
import ./snapshot { Counter }

pub data Full { service: Text, at: MonotonicTime }
pub data Bad { sender: Endpoint, reason: Text, at: MonotonicTime }
pub data Stale { service: Text, boot: Counter, kept_boot: Counter, at: MonotonicTime }
pub data Latest { full: Full? = none, bad: Bad? = none, stale: Stale? = none }

pub shared port Refusals = Latest { note_full, note_bad, note_stale, recent }

fn Latest.note_full(edit self, take full: Full) { @full = full }

fn Latest.note_bad(edit self, take bad: Bad) { @bad = bad }

// Within one boot, a stale snapshot is only late or repeated, and newer ones still get in.
fn Latest.note_stale(edit self, take stale: Stale) {
  if stale.boot < stale.kept_boot { @stale = stale }
}

// Leaves out a refusal once `expiry` has passed since it.
fn Latest.recent(self, now: MonotonicTime, expiry: Duration) -> Latest {
  Latest {
    full: if @full is some(full) and now - full.at < expiry { full } else { none },
    bad: if @bad is some(bad) and now - bad.at < expiry { bad } else { none },
    stale: if @stale is some(stale) and now - stale.at < expiry { stale } else { none },
  }
}
