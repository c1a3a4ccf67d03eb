// The latest snapshot that was refused as full, and the latest as bad, to warn operators of.
//
// These are kept apart from the collector, which can't be changed when memory is short.
import addr { Endpoint }

pub data Full { service: Text, at: MonotonicTime }
pub data Bad { sender: Endpoint, reason: Text, at: MonotonicTime }
pub data Latest { full: Full? = none, bad: Bad? = none }

pub shared port Refusals = Latest { note_full, note_bad, recent }

fn Latest.note_full(edit self, take full: Full) { @full = full }

fn Latest.note_bad(edit self, take bad: Bad) { @bad = bad }

// Leaves out a refusal once `expiry` has passed since it.
fn Latest.recent(self, now: MonotonicTime, expiry: Duration) -> Latest {
  Latest {
    full: if @full is some(full) and now - full.at < expiry { full } else { none },
    bad: if @bad is some(bad) and now - bad.at < expiry { bad } else { none },
  }
}
