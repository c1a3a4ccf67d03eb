// Plays services whose true history is known, over a network that loses, repeats, delays and
// reorders datagrams in both directions, and compares the collector's verdicts with that history.
import random
import ./collector { Collector }
import ./deadlocks { Deadlock }
import ./samples
import ./snapshot { Counter, Snapshot, Task }

const service_count = 3

// Each service has one task, which always holds a thing of its own.
data Reporter {
  task: Task,
  boot: Counter = 0,
  seq: Counter = 0,
  waits: Counter = 0,
  receipt: Text? = none,
}

data World {
  reporters: List<Reporter>,
  collector: Collector = Collector("run0"),
  snapshots_sent: List<(Int, Snapshot)> = [],
  receipts_sent: List<(Int, Text)> = [],
  history: List<List<(Int, Task)>> = [],  // at each step, each service's boot and task
}

fn idle(service: Int) -> Task { samples.task("t{service} holds x{service}") }

fn World.new() -> World {
  World { reporters: List.filled_by(service_count, service => Reporter { task: idle(service) }) }
}

// The choices are few, so a task often comes back to a wait just like an earlier one.
fn World.change_task(edit self, service: Int, edit rng: random.Rng) {
  edit reporter = @reporters[service]
  (next, other) = ((service + 1) % service_count, (service + 2) % service_count)
  awaited = ["all x{next}", "all x{other}", "all x{next} x{other}", "any x{next} x{other}"]
  reporter.task = idle(service)
  if rng.below(3) == 0 { return }
  reporter.task = samples.task("t{service} holds x{service} awaits {awaited[rng.below(4)]}")
  reporter.waits += 1
  if edit reporter.task.awaits is some(wait) { wait.id = reporter.waits }
}

fn World.take_snapshot(edit self, service: Int) {
  @reporters[service].seq += 1
  Reporter { task, boot, seq, receipt, .. } = @reporters[service]
  snapshot = Snapshot { service: "s{service}", boot, seq, after: receipt, tasks: [task] }
  @snapshots_sent.push((service, snapshot))
}

fn World.deliver_snapshot(edit self, age: Int) {
  (service, snapshot) = @snapshots_sent.get(@snapshots_sent.size - 1 - age) else return
  receipt = @collector.accept(snapshot, MonotonicTime.distant_past(), Moment.epoch()) catch :stale {
    return
  }

  @receipts_sent.push((service, receipt))
}

fn World.deliver_receipt(edit self, age: Int) {
  (service, receipt) = @receipts_sent.get(@receipts_sent.size - 1 - age) else return
  @reporters[service].receipt = receipt
}

fn World.step(edit self, edit rng: random.Rng) {
  service = rng.below(service_count)
  age = rng.below(if rng.below(4) == 0 { 20 } else { 3 })
  match rng.below(300) {
    0 => @collector = Collector("run{@history.size + 1}")
    1 => @collector.forget_silent(MonotonicTime.distant_future(), 30s)
    2 => @reporters[service] = Reporter { task: idle(service), boot: @reporters[service].boot + 1 }
    3..=17 => @change_task(service, edit rng)
    18..=89 => @take_snapshot(service)
    90..=194 => @deliver_snapshot(age)
    else => @deliver_receipt(age)
  }

  @history.push(@reporters.map(reporter => (reporter.boot, reporter.task)))
}

fn World.verdicts(self) -> List<Deadlock> {
  deadlocks.find(@collector.list().flat_map(service => service.sightings))
}

fn World.ever_had(self, deadlock: Deadlock) -> Bool {
  @history.any(moment => deadlock.members.all(each => moment.has((each.latest.boot, each.task))))
}

data Tally { confirmed: Int = 0, phantoms: Int = 0 }

fn play(seed: u32, edit tally: Tally) {
  var rng = random.new(seed), world = World()
  for _ in 0..500 {
    world.step(edit rng)
    for deadlock in world.verdicts() {
      was_real = world.ever_had(deadlock)
      expect was_real or not deadlock.is_confirmed()
      if deadlock.is_confirmed() { tally.confirmed += 1 }
      if not was_real { tally.phantoms += 1 }
    }
  }

  // Once the tasks and the network settle, three snapshots each are enough to reach the truth.
  for turn in 0..3 * service_count {
    world.take_snapshot(turn % service_count)
    world.deliver_snapshot(0)
    world.deliver_receipt(0)
  }

  knots = samples.all_knots(world.reporters.map(reporter => reporter.task))
  expect world.verdicts().all(deadlock => deadlock.is_confirmed())
  expect Set.of(world.verdicts().flat_map(deadlock => deadlock.positions))
    == Set.of(knots.flat_map(knot => knot))
}

test "only a deadlock that really existed is confirmed, and one that lasts always is" (seed: u32) {
  var tally = Tally {}
  play(seed, edit tally)
}

test "these worlds have both real deadlocks and phantom ones" {
  var tally = Tally {}
  for seed in 0..200 { play(u32(seed), edit tally) }

  expect tally.confirmed > 500 and tally.phantoms > 500
}
