// Receives snapshots over UDP, and answers each with one line.
import net
import shared_state
import sockets { Datagrams }
import tasks
import ./collector { Shared }
import ./snapshot { Snapshot }
import ./warnings { BadWarning, FullWarning, StaleWarning, WarningBoard }
import ./wire

const max_datagram_size = 65_535      // UDP carries no more.
const receive_buffer_size = 16 << 20  // The system may allow less.

data Datagram { sender: net.Peer, bytes: List<u8> }

// Returns when it's canceled, or if the socket fails.
pub fn serve(socket: net.Socket) {
  // Services that share a schedule all report at once, and the usual buffer holds only a few dozen.
  if Datagrams.set_option(socket, :receive_buffer, :number(receive_buffer_size)) is :failed(why) {
    Log.line("couldn't enlarge the buffer for snapshots, so a burst may be lost: {why}")
  }

  // With one task, snapshots are taken in the order of their arrival.
  tasks.workers<Datagram>(
    max_tasks: 1,
    limits: tasks.request_limits,
    () => next_datagram(socket),
    datagram => handle_datagram(socket, datagram),
  )
}

fn next_datagram(socket: net.Socket) -> tasks.Next<Datagram> {
  var bytes = List<u8>()
  match Udp.receive(socket, edit bytes, max_datagram_size) {
    :ok(_, sender) => :ok(Datagram { sender, bytes })
    :refused | :timed_out => :not_yet
    :closed | :canceled | :malformed => :done
  }
}

// A sender's address can be forged. So an answer is never longer than its datagram, and anything
// that can't be meant as a snapshot, such as another collector's answer, gets none.
fn handle_datagram(socket: net.Socket, datagram: Datagram) {
  if not wire.is_attempt(datagram.bytes) { return }
  answer = take_snapshot(datagram)
  line = "{answer.first_bytes(datagram.bytes.size - 1)}\n"
  _ = Udp.reply(socket, datagram.sender, line)  // Services have to expect lost answers anyway.
}

fn take_snapshot(datagram: Datagram) -> Text {
  parsed = wire.parse(datagram.bytes) catch invalid {
    sender = datagram.sender.endpoint() else panic("a UDP sender has an address")
    WarningBoard.warn_of_bad(BadWarning { sender, reason: invalid.reason, at: Clock.monotonic() })
    return "bad {invalid.reason}"
  }

  (now, time) = (Clock.monotonic(), Clock.now())
  receipt = shared_state.change(
    Shared,
    (state, _) => state.accept(parsed, now, time),
  ) catch refusal {
    match refusal {
      :stale(kept_boot) => {
        WarningBoard.warn_of_stale(StaleWarning {
          service: parsed.service,
          boot: parsed.boot,
          kept_boot,
          at: now,
        })

        return "stale"
      }
      :full => {
        WarningBoard.warn_of_full(FullWarning { service: parsed.service, at: now })
        try_to_mark(parsed, now)
        return "full"
      }
    }
  }

  "ok {receipt}"
}

// When memory is short this change panics, and the service still has to get its answer.
fn try_to_mark(refused: Snapshot, now: MonotonicTime) {
  tasks.isolated(
    () => shared_state.change(Shared, (state, _) => state.add_mark(refused, now))
  ) catch _ {}
}
