// What the scenes in this folder share: ways to play services and operators, and some samples.
import server/scenarios { udp_connect_to, wait, write_bytes }
import ../samples
import ../snapshot { Snapshot, Task }
import ../wire

// Sends a datagram from the named socket, and returns the answer.
pub fn send(sender: Str, datagram: Str) -> Text {
  udp_connect_to(sender, 8091)
  write_bytes(sender, datagram, 100ms).bytes().utf8_lossy()
}

// Sends a snapshot, and returns the answer without its line ending.
pub fn report(service: Str, seq: Int, task_list: Str = "", boot: Int = 1, after: Str = "") -> Text {
  header = "\"service\":\"{service}\",\"boot\":{boot},\"seq\":{seq},\"after\":\"{after}\""
  send(service, "\{{header},\"tasks\":[{task_list}]}").trim_end()
}

// Sends a snapshot that has to be accepted, and returns its receipt.
pub fn accepted(
  service: Str,
  seq: Int,
  task_list: Str = "",
  boot: Int = 1,
  after: Str = "",
) -> Text {
  answer = report(service, seq, task_list, boot, after)
  expect answer.starts_with("ok ")
  answer[3..]
}

pub fn ask(command: Str) -> Text {
  write_bytes("operator", "{command}\n", 1s).bytes().utf8_lossy()
}

// Times of day are replaced by "T".
pub fn evidence() -> Text {
  words = ask("deadlocks")
    .split(' ')
    .map(word => if word.contains("Z") { "T{word.cut('Z').1 else ""}" } else { copy word })
  words.join(" ")
}

pub const a_awaits_y = `{"name":"a","holds":["x"],"awaits":{"id":1,"needs":"all","of":["y"]}}`
pub const b_awaits_x = `{"name":"b","holds":["y"],"awaits":{"id":4,"needs":"any","of":["x"]}}`

// Returns the JSON of `count` tasks. In `shape`, each # stands for the task's number.
pub fn numbered(count: Size, shape: Str) -> Text {
  List.filled_by(count, at => shape.replace("#", "{at}")).join(",")
}

// The JSON of a task that makes its service take this many entries, if it has no other.
pub fn hoarder(entries: Size = 5_000) -> Text {
  `{"name":"a","holds":[` + numbered(entries - 2, `"#"`) + "]}"
}

// Has twenty services, s0 to s19, each report a hoarder. At 5,000 entries each, they leave no room.
pub fn fill_quota(seq: Int = 1, entries_each: Size = 5_000) {
  task = hoarder(entries_each)
  for at in 0..20 { _ = accepted("s{at}", seq, task) }
}

// Services that report in rounds.
pub data Fleet {
  tasks: Map<Text, List<Task>> = Map(),
  receipts: Map<Text, Text> = Map(),
  pause: Duration = 0s,           // after each round
  unanswered: Set<Text> = Set(),  // the services whose answers are lost
  seq: Size = 0,
}

// Gives a service its one task, written as in "t holds x awaits any p q".
pub fn Fleet.set(edit self, service: Str, text: Str) { @tasks[service] = [samples.task(text)] }

pub fn Fleet.set_all(edit self, service: Str, texts: [Str]) {
  @tasks[service] = texts.map(text => samples.task(text))
}

// In a round, each service sends one snapshot, in order of name, quoting its last receipt.
pub fn Fleet.play(edit self, rounds: Size) {
  for _ in 0..rounds {
    @seq += 1
    for service in @tasks.keys().sorted() {
      after = @receipts.get(service)
      snapshot = Snapshot { service, boot: 1, seq: @seq, after, tasks: @tasks[service] }
      answer = send(service, wire.encode(snapshot))
      expect answer.starts_with("ok ")
      if not @unanswered.has(service) { @receipts[service] = answer[3..].trim_end() }
    }

    wait(@pause)
  }
}

// a/t and b/t, in a confirmed deadlock.
pub fn report_pair() -> Fleet {
  var fleet = Fleet {}
  fleet.set("a", "t holds x awaits all y")
  fleet.set("b", "t holds y awaits all x")
  fleet.play(3)
  fleet
}

// The web's requests are behind both a migration and a deadlock, and the mail is behind neither.
pub fn pileup() -> Fleet {
  var fleet = Fleet {}
  fleet.tasks["db"] = [
    samples.task("migrate holds ddl"),
    samples.task("q holds c1 awaits all ddl"),
    samples.task("tx1 holds r1 c2 awaits all r2"),
    samples.task("tx2 holds r2 c3 awaits all r1"),
  ]
  fleet.tasks["mail"] = List.filled_by(3, at => samples.task("m{at + 1} awaits all smtp"))
  fleet.tasks["web"] = List.filled_by(3, at => samples.task("w{at + 1} awaits any c1 c2 c3"))
  fleet
}

// Each run has to fill the real quota or wait out hours of expiry checks, so there are only a few.
pub type FewSeeds = u32 where it < 24
