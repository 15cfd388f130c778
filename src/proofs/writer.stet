// Shows that a writer's timeline and agenda keep up with the events that it has written.
part of writer

spec fn Writer.progress(self) -> Progress {
  Progress { events: @events, deeds: @deeds, now: @agenda.now }
}

spec fn Writer.is_sound(self, scope: Scope) -> Bool {
  @timeline.keeps_versions == scope.keeps_versions
    and @timeline.follows(@events, scope.table)
    and @timeline.is_settled(@agenda.now)
    and (@events.last()?.at() else @agenda.now) <= @agenda.now
    and @agenda.is_up_to_date(scope)
    and @agenda.versions == expansion.tracked(@events, scope)
    and are_alike(@agenda.versions, @timeline.versions)
}

spec fn are_alike(tracked: [Tracked], versions: [Version]) -> Bool {
  tracked.size == versions.size
    and every i, version in versions { tracked[i] == as_tracked(version, tracked[i].raised) }
}

spec fn as_tracked(version: Version, raised: Moment?) -> Tracked {
  Tracked {
    size: version.size,
    class: version.latest.class,
    since: version.latest.from,
    status: version.status(),
    uploaded: version.created,
    became_old: version.latest.retired,
    raised,
  }
}

spec fn retracked(
  before: [Tracked],
  index: Int,
  version: Version,
  now: Moment,
  table: PriceTable,
) -> Tracked {
  was = before.get(index) else return as_tracked(version, none)
  is_raised = table.storage_price(was.class) < table.storage_price(version.latest.class)
  as_tracked(version, if is_raised { now } else { was.raised })
}

proof fn aged_alike(
  before: [Tracked],
  after: [Tracked],
  event: Event,
  was: Timeline,
  now: Timeline,
  table: PriceTable,
) {
  require are_alike(before, was.versions), timeline.has_stays_of(event, was, now)
  require every i, version in was.versions { now.versions[i].created == version.created }
  require now.held() == billing.after(event, was.held(), was.hidden, was.keeps_versions, table)
  require after.size == now.versions.size
  require every i, version in now.versions {
    after[i] == retracked(before, i, version, event.at(), table)
  }

  claim after == expansion.aged(before, event, now.held(), table)
  claim are_alike(after, now.versions)

  prove every i, version in before {
    after[i] == expansion.changed_to(version, now.held()[i], event.at(), table)
  }
}
