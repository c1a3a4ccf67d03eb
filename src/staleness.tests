// Plays services whose true history is known, over a network that loses, repeats, delays and
// reorders datagrams in both directions, and compares the collector's verdicts with that history.
import random
import ./collector { Collector }
import ./deadlocks { Deadlock }
import ./samples
import ./snapshot { Counter, Name, Snapshot, Task, Wait }

const service_count = 3
const locks: List<Name> = ["p", "q", "r", "s"]

type Workload =
  | own_things      // Each service has one task, which always holds a thing of its own.
  | passing_locks   // Each has two tasks, and they all take turns at the same few locks.
  | opposite_order  // Each has one task, which takes p and q in its own order, and often times out.

data Reporter {
  tasks: List<Task>,
  boot: Counter = 0,
  seq: Counter = 0,
  waits: Map<Text, Int> = Map(),  // Each task numbers its own, so different tasks' ids are alike.
  receipt: Text? = none,
}

data TrueTask { service: Text, boot: Counter, task: Task }

data Tally { confirmed: Int = 0, phantoms: Int = 0, phantoms_with_passed_locks: Int = 0 }

data World {
  workload: Workload,
  reporters: List<Reporter>,
  collector: Collector = Collector("run0"),
  snapshots_sent: List<(Int, Snapshot)> = [],
  receipts_sent: List<(Int, Text)> = [],
  congested: Int? = none,  // a service whose snapshots are piling up on their way
  backlog: List<Snapshot> = [],
  tally: Tally = Tally {},
  history: List<List<TrueTask>> = [],  // every state that the tasks have been in
}

fn idle_tasks(workload: Workload, service: Int) -> List<Task> {
  match workload {
    :own_things => [samples.task("t{service} holds x{service}")]
    :passing_locks => [samples.task("a"), samples.task("b")]
    :opposite_order => [samples.task("a")]
  }
}

fn World.new(workload: Workload) -> World {
  reporters =
    List.filled_by(service_count, service => Reporter { tasks: idle_tasks(workload, service) })
  World { workload, reporters }
}

fn World.true_tasks(self) -> List<TrueTask> {
  var all = List<TrueTask>()
  for service, reporter in @reporters {
    for task in reporter.tasks {
      all.push(TrueTask { service: "s{service}", boot: reporter.boot, task })
    }
  }

  all
}

fn Reporter.number_wait(edit self, at: Int) {
  name = @tasks[at].name
  @waits.increment(name)
  if edit @tasks[at].awaits is some(wait) { wait.id = @waits[name] }
}

// The choices are few, so a task often comes back to a wait just like an earlier one.
fn World.change_wait(edit self, service: Int, edit rng: random.Rng) {
  edit reporter = @reporters[service]
  (next, other) = ((service + 1) % service_count, (service + 2) % service_count)
  waits = [
    "awaits all x{next}",
    "awaits all x{other}",
    "awaits all x{next} x{other}",
    "awaits any x{next} x{other}",
    "upgrades all x{service} x{next}",
    "upgrades any x{service} x{next}",
  ]
  reporter.tasks = idle_tasks(:own_things, service)
  if rng.below(3) == 0 { return }
  reporter.tasks = [samples.task("t{service} holds x{service} {waits[rng.below(waits.size)]}")]
  reporter.number_wait(0)
}

// Takes a lock that's free, which may end the wait.
fn take_lock(edit task: Task, lock: Name) {
  wait = task.awaits else return
  task.holds.add(lock)
  of = wait.of.difference(Set.of<Name>([lock]))
  task.awaits = if wait.needs == :any or of.is_empty() { none } else { Wait { ..wait, of } }
}

// The next two return true if the task now has a wait that needs a new id.
fn use_any_locks(edit task: Task, edit rng: random.Rng) -> Bool {
  match rng.below(if task.awaits is none { 10 } else { 5 }) {
    0 => task = samples.task(task.name)  // It finishes, or gives up.
    1 => if rng.choice(task.holds.keys()) is some(lock) { task.holds.swap_remove(lock) }
    2..=4 => return false
    else => {
      lacked = locks.filter(lock => not task.holds.has(lock))
      of = Set.of<Name>(rng.sample(lacked, 1 + rng.below(2)))
      if of.is_empty() { return false }
      task.awaits = Wait { id: 0, needs: if rng.below(3) == 0 { :any } else { :all }, of }
    }
  }

  true
}

fn use_two_locks(edit task: Task, service: Int, edit rng: random.Rng) -> Bool {
  if task.awaits is none and task.holds.size < 2 {
    of = Set.of<Name>([locks[(service + task.holds.size) % 2]])
    task.awaits = Wait { id: 0, needs: :all, of }
    return true
  }

  if task.awaits is none or rng.below(3) == 0 { task = samples.task(task.name) }
  false
}

// One task takes a step. No lock ever has two holders, though stale snapshots make it seem so.
fn World.pass_locks(edit self, service: Int, edit rng: random.Rng) {
  all = @true_tasks()
  free = locks.filter(lock => not all.any(each => each.task.holds.has(lock)))
  edit reporter = @reporters[service]
  at = rng.below(reporter.tasks.size)
  edit task = reporter.tasks[at]
  if task.awaits is some(wait) and free.first_where(lock => wait.of.has(lock)) is some(lock) {
    return take_lock(edit task, lock)
  }

  is_new_wait = if @workload is :opposite_order {
    use_two_locks(edit task, service, edit rng)
  } else {
    use_any_locks(edit task, edit rng)
  }

  if is_new_wait { reporter.number_wait(at) }
}

// A snapshot lists its tasks in any order, and leaves out those that hold and await nothing. Their
// costs are different each time, which mustn't affect any verdict.
fn World.take_snapshot(edit self, service: Int, edit rng: random.Rng) {
  @reporters[service].seq += 1
  Reporter { tasks, boot, seq, receipt, .. } = @reporters[service]
  var busy = tasks.filter(task => task.awaits is not none or not task.holds.is_empty())
  rng.shuffle(edit busy)
  for edit task in busy { task.cost = seq }

  snapshot = Snapshot { service: "s{service}", boot, seq, after: receipt, tasks: busy }
  @snapshots_sent.push((service, snapshot))
}

fn World.deliver_snapshot(edit self, age: Int) {
  (service, snapshot) = @snapshots_sent.get(@snapshots_sent.size - 1 - age) else return
  if @congested == service { @backlog.push(snapshot) } else { @arrive(service, snapshot) }
}

fn World.arrive(edit self, service: Int, snapshot: Snapshot) {
  receipt = @collector.accept(
    snapshot,
    MonotonicTime.distant_past(),
    Moment.epoch(),
  ) catch :stale(..) {
    return
  }

  @receipts_sent.push((service, receipt))
}

// The backlog arrives long after it was sent, and then another service's link may clog.
fn World.move_congestion(edit self, next: Int?) {
  if @congested is some(service) {
    for snapshot in replace(edit @backlog, []) {
      @arrive(service, snapshot)
      @judge()
    }
  }

  @congested = next
}

fn World.deliver_receipt(edit self, age: Int) {
  (service, receipt) = @receipts_sent.get(@receipts_sent.size - 1 - age) else return
  @reporters[service].receipt = receipt
}

fn World.restart_service(edit self, service: Int) {
  boot = @reporters[service].boot + 1
  @reporters[service] = Reporter { tasks: idle_tasks(@workload, service), boot }
}

// Locks move in bursts, so that one can pass through several hands between two snapshots.
fn World.change_tasks(edit self, service: Int, edit rng: random.Rng) {
  if @workload is :own_things { return @change_wait(service, edit rng) }
  for _ in 0..=rng.below(12) {
    @pass_locks(rng.below(service_count), edit rng)
    @note_history()
  }
}

fn World.note_history(edit self) {
  now = @true_tasks()
  if @history.last() != now { @history.push(now) }
}

fn World.step(edit self, number: Int, edit rng: random.Rng) {
  service = rng.below(service_count)
  age = rng.below(if rng.below(4) == 0 { 20 } else { 3 })
  match rng.below(300) {
    0 => @collector = Collector("run{number}")
    1 => @collector.forget_silent(MonotonicTime.distant_future(), 30s)
    2 => @restart_service(service)
    3..=17 => @change_tasks(service, edit rng)
    18..=89 => @take_snapshot(service, edit rng)
    90..=194 => @deliver_snapshot(age)
    else => @deliver_receipt(age)
  }

  @note_history()
}

fn World.verdicts(self) -> List<Deadlock> {
  deadlocks.find(@collector.list().flat_map(service => service.sightings))
}

fn true_members(deadlock: Deadlock) -> List<TrueTask> {
  deadlock.members.map(each => {
    task = Task { ..each.task, cost: 1 }  // The history has no costs.
    TrueTask { service: each.latest.service, boot: each.latest.boot, task }
  })
}

fn World.ever_had(self, members: [TrueTask]) -> Bool {
  @history.any(moment => members.all(member => moment.has(member)))
}

// Whether a lock that one of them is said to hold has since gone to another task.
fn World.has_passed_a_lock(self, members: [TrueTask]) -> Bool {
  @true_tasks().any(now => members.any(member => {
    label(member) != label(now) and member.task.holds.has_any(now.task.holds)
  }))
}

fn label(one: TrueTask) -> Text { "{one.service}/{one.task.name}" }

fn World.judge(edit self) {
  for deadlock in @verdicts() {
    members = true_members(deadlock)
    was_real = @ever_had(members)
    expect was_real or not deadlock.is_confirmed()
    if deadlock.is_confirmed() { @tally.confirmed += 1 }
    if not was_real { @tally.phantoms += 1 }
    if not was_real and @has_passed_a_lock(members) { @tally.phantoms_with_passed_locks += 1 }
  }
}

fn play(workload: Workload, seed: u32) -> Tally {
  var rng = random.new(seed), world = World(workload)
  has_congestion = rng.below(2) == 0
  for number in 1..=500 {
    if has_congestion and rng.below(40) == 0 { world.move_congestion(rng.below(service_count)) }
    world.step(number, edit rng)
    world.judge()
  }

  world.move_congestion(none)

  // Once the tasks and the network settle, three snapshots each are enough to reach the truth.
  for turn in 0..3 * service_count {
    world.take_snapshot(turn % service_count, edit rng)
    world.deliver_snapshot(0)
    world.deliver_receipt(0)
  }

  all = world.true_tasks()
  knots = samples.all_knots(all.map(each => each.task))
  expect world.verdicts().all(deadlock => deadlock.is_confirmed())
  expect Set.of(world.verdicts().flat_map(deadlock => true_members(deadlock)).map(label))
    == Set.of(knots.flat_map(knot => knot).map(at => label(all[at])))
  world.tally
}

test "only a deadlock that really existed is confirmed, and one that lasts always is" (seed: u32) {
  _ = play(:own_things, seed)
}

test "only real deadlocks are confirmed, and lasting ones are, as locks change hands" (seed: u32) {
  _ = play(:passing_locks, seed)
  _ = play(:opposite_order, seed)
}

test "the simulated worlds have both real deadlocks and phantom ones" {
  workload = each(Workload.all)
  tallies = List.filled_by(200, seed => play(workload, u32(seed)))
  expect tallies.sum(tally => tally.confirmed) > 500 and tallies.sum(tally => tally.phantoms) > 500
  expect workload is :own_things or tallies.sum(tally => tally.phantoms_with_passed_locks) > 500
}
