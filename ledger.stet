// Every verdict that has been reported, and the actions that it queued. Nothing is ever removed,
// since a verdict may be repeated at any time and an abandoned action has to stay listed.

import idmap { Groups, Id, IdMap, NamedIdMap }
import tasks { Notify }
import ./action { Action, HookKey, Outcome, Plan, Report }
import ./status { Status, status_of }

// Says whether a verdict was new. If it was a duplicate, nothing has been queued.
pub type Receipt = accepted | duplicate

// `rollbacks` lists each one that's unfinished or abandoned. It's empty instead while a verdict
// with a rollback couldn't be saved, since that refuses the release whatever its rollbacks do.
pub data PromotionRefused { release: Text, rollbacks: List<Status> }

PromotionRefused is Shown {
  fn text(self) -> Text {
    why = if @rollbacks.is_empty() {
      "a verdict couldn't be saved, and has to be reported again"
    } else {
      @rollbacks.map(rollback => "{rollback}").join("; ")
    }

    "{@release} can't be promoted: {why}"
  }
}

type Release { name: Text }

// The next attempt of a waiting action.
type Appointment { due: MonotonicTime, id: Id<Action> }

type Schedules = Map<HookKey, Heap<Appointment>>

// An attempt that has been started, and the action as it was then.
internal data Started { id: Id<Action>, action: Action }

internal type Ledger {
  internal readonly reported: Set<Report> = Set(),
  releases: NamedIdMap<Text, Release> = NamedIdMap.new(),
  internal readonly actions: IdMap<Action> = IdMap.new(),
  links: Groups<Release, Action> = Groups.new(),
  schedules: Schedules = Map(),
  scheduled: Notify,
}
  claim @links.joins(@releases.by_id, @actions)

  // No action is queued without its verdict being remembered, so a repeat can't queue it again.
  claim every action in @actions.values { @reported.has(action.report) }

  // Each action is linked to the release that it names, and each release has one name.
  claim every id: Id<Action> {
    if @actions.get(id) is some(action) {
      @links.owner_of(id) is some(owner) and @releases.find(action.report.release) == owner
    }
  }

  claim every name: Text {
    if @releases.find(name) is some(id) { @releases.at(id).name == name }
  }

  // Each hook has its own schedule, so a runner never has to look past actions that it can't run.
  // That has exactly one appointment for each of its waiting actions, and the earliest is on top.
  claim every key, schedule in @schedules {
    every appointment in schedule.items() {
      @actions.get(appointment.id) is some(action)
        and action.progress == :waiting(appointment.due)
        and action.hook_key() == key
    }
  }

  claim every id: Id<Action> {
    if @actions.get(id) is some(action) and action.progress is :waiting(due) {
      @schedules.get(action.hook_key()) is some(schedule)
        and schedule.items().count(each => each == Appointment { due, id }) == 1
    }
  }

  claim every _, schedule in @schedules { is_heap(schedule.items(), is_earlier) }

  // No verdict or action is forgotten, and an action only changes as its own rules allow.
  claim every method {
    every report in old @reported { @reported.has(report) }
  }

  claim every method except [rewind] {
    every id: Id<Action> {
      if (old @actions).get(id) is some(earlier) {
        @actions.get(id) is some(action) and action.follows(earlier)
      }
    }
  }

  // Only `record` may remember a verdict, since one that's remembered is never queued afterward.
  claim every method except [record] {
    identical(@reported, old @reported) and @actions.size() == old @actions.size()
  }

internal fn Ledger.new(scheduled: Notify) -> Ledger {
  claim result.reported.is_empty() and result.actions.size() == 0

  Ledger { scheduled }
}

// Queues an action for each plan, unless this verdict has been reported before.
internal fn Ledger.record(edit self, report: Report, plans: [Plan], now: MonotonicTime) -> Receipt {
  claim @reported.has(report) and (result is :duplicate) == (old @reported).has(report)
  claim every other: Report {
    other == report or @reported.has(other) == (old @reported).has(other)
  }

  claim if result is :duplicate { identical(self, old self) }
  claim if result is :accepted {
    @actions.values == old @actions.values + plans.map(plan => Action(report, plan, now))
  }

  if @reported.has(report) { return :duplicate }
  @reported.add(report)

  release = @releases.find_or_add_by(report.release, _ => Release { name: report.release })
  for plan in plans {
    id = @actions.add(Action(report, plan, now))
    @links.put(release, id)
    add_appointment(edit @schedules, @actions.at(id).hook_key(), Appointment { due: now, id })
  }

  @scheduled.wake_all()
  :accepted
}

// This isn't a method, since the ledger's claims don't hold again until it has returned.
fn add_appointment(edit schedules: Schedules, key: HookKey, appointment: Appointment) {
  schedules.get_or_insert(key, Heap()).push(appointment, is_earlier)
}

// This is woken whenever an attempt is scheduled.
internal fn Ledger.on_scheduled(self) -> Notify { @scheduled }

// Says when an action is due, if it's waiting for one of these hooks.
spec fn Ledger.due_for(self, keys: [HookKey], id: Id<Action>) -> MonotonicTime? {
  action = try @actions.get(id)
  if action.progress is :waiting(due) and keys.has(action.hook_key()) { due } else { none }
}

// A runner with these hooks sleeps until this time, so none of its attempts may be due before it.
// It's the time of one of them, so that an overdue action of another runner can't keep it awake.
internal fn Ledger.next_due(self, keys: [HookKey]) -> MonotonicTime? {
  claim every id: Id<Action> {
    if @due_for(keys, id) is some(due) { result is some(time) and time <= due }
  }

  claim if result is some(time) {
    any id: Id<Action> { @due_for(keys, id) == time }
  }

  @first_appointment(keys)?.due
}

// Finds the earliest appointment of these hooks, by comparing the tops of their schedules.
fn Ledger.first_appointment(self, keys: [HookKey]) -> Appointment? {
  claim if result is some(first) { @is_on_top(keys, first) }
  claim every key in keys {
    if @top_of(key) is some(top) { result is some(first) and not is_earlier(top, first) }
  }

  var first: Appointment? = none
  for at, key in keys {
    invariant if first is some(earliest) { @is_on_top(keys, earliest) }

    // No schedule that has been looked at starts earlier.
    invariant every seen in keys[..at] {
      if @top_of(seen) is some(top) { first is some(earliest) and not is_earlier(top, earliest) }
    }

    top = @top_of(key) else continue
    if first is some(earlier) and is_earlier(earlier, top) { continue }
    first = top
  }

  first
}

fn Ledger.top_of(self, key: HookKey) -> Appointment? {
  claim every id: Id<Action> {
    if @actions.get(id) is some(action)
        and action.hook_key() == key
        and action.progress is :waiting(due) {
      result is some(top) and top.due <= due
    }
  }

  try (try @schedules.get(key)).peek()
}

// Says that an appointment is for one of these hooks, and is the next in that hook's schedule.
spec fn Ledger.is_on_top(self, keys: [HookKey], appointment: Appointment) -> Bool {
  @actions.get(appointment.id) is some(action)
    and keys.has(action.hook_key())
    and action.progress == :waiting(appointment.due)
    and @top_of(action.hook_key()) == appointment
}

// Says which action `start_next` would start.
internal fn Ledger.next_to_start(self, keys: [HookKey], now: MonotonicTime) -> Id<Action>? {
  Appointment { due, id } = try @first_appointment(keys)
  if due > now { none } else { id }
}

// Starts the attempt that has been due for longest among those of these hooks, if any is due.
internal fn Ledger.start_next(edit self, keys: [HookKey], now: MonotonicTime) -> Started? {
  claim result?.id == (old self).next_to_start(keys, now)
  claim (result is none) == every id: Id<Action> {
    if (old self).due_for(keys, id) is some(due) { due > now }
  }

  claim if result is some(started) {
    (old @actions).get(started.id) is some(earlier)
      and earlier.progress is :waiting(due)
      and due <= now
      and started.action.progress is :running
      and started.action.attempts == earlier.attempts + 1
      and @actions.get(started.id) == started.action
  }

  // An action's attempts are only used by a runner that has its hook.
  claim if result is some(started) {
    Action { report, plan, .. } = started.action
    keys.has(HookKey { verdict: report.verdict, name: plan.name, kind: plan.kind })
  }

  // None of their actions is passed over for one that came due later.
  claim if result is some(started) and (old @actions).at(started.id).progress is :waiting(chosen) {
    every id: Id<Action> {
      if (old self).due_for(keys, id) is some(due) { chosen <= due }
    }
  }

  claim every id: Id<Action> {
    result?.id == id or @actions.get(id) == (old @actions).get(id)
  }

  id = try @next_to_start(keys, now)
  edit action = @actions.at(id)
  @schedules[action.hook_key()].pop(is_earlier)
  action.start()
  Started { id, action }
}

// Records how an attempt ended. Only the first outcome for each attempt counts, so that a cleanup
// may call this again.
internal fn Ledger.finish(
  edit self,
  id: Id<Action>,
  attempt: Int,
  outcome: Outcome,
  now: MonotonicTime,
) {
  claim every other: Id<Action> {
    other == id or @actions.get(other) == (old @actions).get(other)
  }

  claim if (old @actions).get(id) is some(earlier) {
    action = @actions.at(id)
    if earlier.progress is not :running or earlier.attempts != attempt {
      action == earlier
    } else if outcome is :failure(error) | :failure_with_wait(error, _) {
      action.last_error == error
        and if earlier.attempts == earlier.plan.retry.max_attempts {
          action.progress is :abandoned
        } else {
          action.delay == earlier.plan.retry.next_delay(earlier.delay, outcome.wait())
            and action.progress == :waiting(now + action.delay)
        }
    } else {
      action.progress is :done
    }
  }

  edit action = @actions.get(id) else panic("the attempt was started by this queue")
  if not action.is_making(attempt) { return }
  action.finish(outcome, now)
  if action.progress is :waiting(due) {
    add_appointment(edit @schedules, action.hook_key(), Appointment { due, id })
    @scheduled.wake_all()
  }
}

// Moves every action to a clock that has been set back, from `from` to `to`.
internal fn Ledger.rewind(edit self, from: MonotonicTime, to: MonotonicTime) {
  proved require to <= from

  // No action changes, and each has just as long left to wait.
  claim every id: Id<Action> {
    if (old @actions).get(id) is some(earlier) {
      @actions.get(id) is some(action) and is_rewound(action, earlier, from, to)
    }
  }

  overdue = @actions.values
    .filter_map(action => if action.progress is :waiting(due) and due <= from { due } else { none })
    .sorted()

  @schedules = Map()
  for position in 0..@actions.size() {
    invariant identical(@actions.ids(), (old @actions).ids())
    invariant @links.joins(@releases.by_id, @actions)
    invariant are_rewound_before(position, @actions, old @actions, from, to)
    invariant are_only_scheduled_before(position, @actions, @schedules)
    invariant are_scheduled_before(position, @actions, @schedules)

    id = @actions.id_at(position)
    edit action = @actions.at(id)
    :waiting(was_due) = action.progress else continue
    due = if was_due > from { to + (was_due - from) } else { to - lateness(was_due, overdue) }
    action.reschedule(due)

    // It has no appointment yet, so this will be its only one.
    prove if @schedules.get(action.hook_key()) is some(schedule) {
      schedule.items().count(each => each == Appointment { due, id }) == 0
    }

    add_appointment(edit @schedules, action.hook_key(), Appointment { due, id })
  }
}

// Says how long ago an overdue action came due, once it's rewound. The real time may be more than
// the new clock can show, so they just keep their order. Each gets a microsecond for each of the
// sorted `overdue` times that's no earlier than its own, so a tie stays a tie.
fn lateness(was_due: MonotonicTime, overdue: [MonotonicTime]) -> Duration {
  earlier_count = overdue.partition_point(other => other < was_due)
  1us * (overdue.size - earlier_count)
}

spec fn is_rewound(
  action: Action,
  earlier: Action,
  from: MonotonicTime,
  to: MonotonicTime,
) -> Bool {
  action.is_rescheduled(earlier)
    and if earlier.progress is :waiting(was_due) and action.progress is :waiting(due) {
      max(due - to, 0s) == max(was_due - from, 0s)
    }
}

// Says that the actions before this position have been rewound, and the rest are as they were.
spec fn are_rewound_before(
  position: Int,
  actions: IdMap<Action>,
  originals: IdMap<Action>,
  from: MonotonicTime,
  to: MonotonicTime,
) -> Bool {
  every id: Id<Action> {
    if originals.get(id) is some(earlier) {
      actions.get(id) is some(action)
        and actions.position_of(id) == originals.position_of(id)
        and if actions.position_of(id) < position {
          is_rewound(action, earlier, from, to)
        } else {
          action == earlier
        }
    } else {
      not actions.has(id)
    }
  }
}

// Says that each appointment is for a waiting action before this position.
spec fn are_only_scheduled_before(
  position: Int,
  actions: IdMap<Action>,
  schedules: Schedules,
) -> Bool {
  every key, schedule in schedules {
    is_heap(schedule.items(), is_earlier) and every appointment in schedule.items() {
      actions.get(appointment.id) is some(action)
        and actions.position_of(appointment.id) < position
        and action.progress == :waiting(appointment.due)
        and action.hook_key() == key
    }
  }
}

// Says that each waiting action before this position has exactly one appointment.
spec fn are_scheduled_before(position: Int, actions: IdMap<Action>, schedules: Schedules) -> Bool {
  every id: Id<Action> {
    if actions.get(id) is some(action)
        and actions.position_of(id) < position
        and action.progress is :waiting(due) {
      schedules.get(action.hook_key()) is some(schedule)
        and schedule.items().count(each => each == Appointment { due, id }) == 1
    }
  }
}

internal fn Ledger.check_promotion(self, release: Str, now: MonotonicTime) fails PromotionRefused {
  claim fails == any id: Id<Action> {
    @actions.get(id) is some(action)
      and action.report.release == release
      and action.plan.kind is :rollback
      and action.progress is not :done
  }

  // A refusal gives every rollback that holds the release back, and nothing else.
  claim if fails refusal {
    refusal.release == release and every status in refusal.rollbacks {
      status.release == release and status.kind is :rollback and status.state is not :done
    }
  }

  claim if fails refusal {
    every id: Id<Action> {
      if @actions.get(id) is some(action)
          and action.report.release == release
          and action.plan.kind is :rollback
          and action.progress is not :done {
        refusal.rollbacks.has(status_of(action, now))
      }
    }
  }

  // The queue and the dashboard agree: a release is never let through while the list shows a
  // rollback of it that isn't done.
  claim if succeeds {
    every status in @statuses(now) {
      if status.release == release and status.kind is :rollback { status.state is :done }
    }
  }

  prove every index, action in @actions.values { @actions.get(@actions.id_at(index)) == action }
  blocking = @ids_of(release).filter(id => @actions.at(id).blocks_promotion())
  if blocking.is_empty() { return }

  rollbacks = blocking.map(id => status_of(@actions.at(id), now))
  fail PromotionRefused { release, rollbacks }
}

internal fn Ledger.statuses(self, now: MonotonicTime) -> List<Status> {
  claim result.size == @actions.size()
  claim every index, action in @actions.values { result[index] == status_of(action, now) }

  @actions.values.map(action => status_of(action, now))
}

internal fn Ledger.statuses_of(self, release: Str, now: MonotonicTime) -> List<Status> {
  claim every status in result {
    status.release == release and any action in @actions.values { status == status_of(action, now) }
  }

  claim every id: Id<Action> {
    if @actions.get(id) is some(action) and action.report.release == release {
      result.has(status_of(action, now))
    }
  }

  @ids_of(release).map(id => status_of(@actions.at(id), now))
}

fn Ledger.ids_of(self, release: Str) -> [Id<Action>] {
  @links.members_of(@releases.find(release) else return [])
}

// No action is removed, so ids grow, and a tie goes to the action that was queued first.
fn is_earlier(a: Appointment, b: Appointment) -> Bool {
  a.due < b.due or (a.due == b.due and a.id.number() < b.id.number())
}
