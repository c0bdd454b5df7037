// Every verdict that has been reported, and the actions that it queued. Nothing is ever removed,
// since a verdict may be repeated at any time and an abandoned action has to stay listed.

import idmap { Groups, Id, IdMap, NamedIdMap }
import ./action { Action, Plan, Report }
import ./status { Status, status_of }

// Says whether a verdict was new. If it was a duplicate, nothing has been queued.
pub type Receipt = accepted | duplicate

// A release is just a name that actions are linked to.
type Release {}

pub port type Ledger {
  reported: Set<Report> = Set(),
  releases: NamedIdMap<Text, Release> = NamedIdMap.new(),
  actions: IdMap<Action> = IdMap.new(),
  links: Groups<Release, Action> = Groups.new(),
}
  claim @links.joins(@releases.by_id, @actions)

pub fn Ledger.new() -> Ledger { Ledger {} }

// Queues an action for each plan, unless this verdict has been reported before.
internal fn Ledger.record(edit self, report: Report, plans: [Plan], now: MonotonicTime) -> Receipt {
  if @reported.has(report) { return :duplicate }
  @reported.add(report)

  release = @releases.find_or_add_by(report.release, _ => Release {})
  for plan in plans {
    id = @actions.add(Action(report, plan, now))
    @links.put(release, id)
  }

  :accepted
}

internal fn Ledger.statuses(self, now: MonotonicTime) -> List<Status> {
  @actions.values.map(action => status_of(action, now))
}

internal fn Ledger.statuses_of(self, release: Str, now: MonotonicTime) -> List<Status> {
  @ids_of(release).map(id => status_of(@actions.at(id), now))
}

fn Ledger.ids_of(self, release: Str) -> [Id<Action>] {
  @links.members_of(@releases.find(release) else return [])
}
