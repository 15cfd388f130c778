// One version of an object, and the classes that it has been in.
import ./prices { ClassId, Count }

// Like every span of time here, a period includes its start and leaves out its end.
pub data Period { from: Moment, until: Moment } where from <= until

pub fn Period.has(self, moment: Moment) -> Bool { @from <= moment < @until }

// Returns how much of the period lies between two moments, the second of which may never come.
fn Period.micros_between(self, from: Moment, until: Moment?) -> Count {
  claim result == max(0, overlap(from, until, self))

  start = max(from, @from)
  end = min(until else @until, @until)
  if start < end { end.micros() - start.micros() } else { 0 }
}

// An unbroken time in one class.
pub type Stay {
  pub readonly class: ClassId,
  pub readonly from: Moment,
  pub readonly until: Moment?,  // It's none if the version is still there.

  // When the version last became old, unless it then came back in this stay or before it.
  pub readonly retired: Moment? = none,

  // The parts of this stay for which it was old, and after which it came back.
  pub readonly old_times: List<Period> = [],
} where from <= (until else from)
  // Those parts fit in the stay, and come before the time for which it's old now.
  claim every period: Period {
    @old_times.sum(time => overlap(time.from, time.until, period))
      <= overlap(@from, end_of(@old_times, @from), period)
  }
  claim @from <= end_of(@old_times, @from)
  claim if @until is some(end) { end_of(@old_times, @from) <= end }
  claim if @retired is some(since) { end_of(@old_times, @from) <= max(since, @from) }

fn end_of(times: [Period], start: Moment) -> Moment { times.last()?.until else start }

pub spec fn Stay.covers(self, moment: Moment) -> Bool {
  @from <= moment and (if @until is some(end) { moment < end } else { true })
}

// Returns how much of the stay falls in the period.
pub fn Stay.micros_in(self, period: Period) -> Count {
  claim result == overlap(@from, @until, period)

  period.micros_between(@from, @until)
}

// Returns for how much of that the version was old.
pub fn Stay.old_micros_in(self, period: Period) -> Int {
  claim result == @time_as_old(period)
  claim 0 <= result <= overlap(@from, @until, period)
  claim never panics

  ended = @old_times.sum(time => period.micros_between(time.from, time.until))
  if @retired is some(since) {
    ended + period.micros_between(max(since, @from), @until)
  } else {
    ended
  }
}

// The microseconds of the period in which the version was both in the stay and old.
pub spec fn Stay.time_as_old(self, period: Period) -> Int {
  ended = @old_times.sum(time => overlap(time.from, time.until, period))
  since = @retired else return ended
  ended + max(0, overlap(max(since, @from), @until, period))
}

// The microseconds of the period that come before a moment.
spec fn elapsed(period: Period, moment: Moment) -> Int {
  min(max(moment.micros(), period.from.micros()), period.until.micros()) - period.from.micros()
}

// The microseconds of the period that lie between two moments, the second of which may never come.
pub spec fn overlap(from: Moment, until: Moment?, period: Period) -> Int {
  elapsed(period, until else period.until) - elapsed(period, from)
}

pub type Status = current | retained | deleted

pub type Version {
  pub readonly size: Count,
  pub readonly created: Moment,
  pub readonly earlier: List<Stay>,
  pub readonly latest: Stay,
}
  claim @created <= @latest.from
  claim every stay in @earlier { stay.until is some(end) and end <= @latest.from }

  // The earlier stays fill the time up to the latest one, with no gap and no overlap.
  claim every moment: Moment {
    @earlier.count(stay => stay.covers(moment))
      == if @created <= moment < @latest.from { 1 } else { 0 }
  }
  claim every period: Period {
    @earlier.sum(stay => overlap(stay.from, stay.until, period))
      == overlap(@created, @latest.from, period)
  }

pub fn Version.new(size: Count, class: ClassId, at: Moment) -> Version {
  latest = Stay { class, from: at, until: none }
  Version { size, created: at, earlier: [], latest }
}

pub fn Version.deleted(self) -> Moment? { @latest.until }

pub fn Version.is_deleted(self) -> Bool { @deleted() is not none }

// Returns when it last became an old version, unless it has come back since.
pub fn Version.retired(self) -> Moment? { @latest.retired }

pub fn Version.status(self) -> Status {
  if @is_deleted() { :deleted } else if @retired() is none { :current } else { :retained }
}

pub fn Version.stays(self) -> List<Stay> {
  // While the version exists it's in exactly one class, and at other times it's in none.
  claim every moment: Moment {
    result.count(stay => stay.covers(moment))
      == if @created <= moment and (if @deleted() is some(end) { moment < end } else { true }) {
        1
      } else {
        0
      }
  }

  // In any period, its stays add up to the time for which it existed.
  claim every period: Period {
    result.sum(stay => overlap(stay.from, stay.until, period))
      == overlap(@created, @deleted(), period)
  }

  @earlier + [@latest]
}

fn Version.can_change(self, at: Moment) -> Bool {
  @deleted() is none and end_of(@latest.old_times, @latest.from) <= at
}

pub fn Version.move_to(edit self, class: ClassId, at: Moment) {
  require @can_change(at)
  claim @latest == Stay { class, from: at, until: none, retired: (old self).retired() }

  @earlier.push(Stay { ..@latest, until: at })
  @latest = Stay { class, from: at, until: none, retired: @latest.retired }
}

// Makes it an old version. It stays where it is, and its minimum stay goes on running.
pub fn Version.retire(edit self, at: Moment) {
  require @can_change(at)

  @latest.retired = at
}

// Makes an old version current again, which doesn't end its stay either.
pub fn Version.bring_back(edit self, at: Moment) {
  require @can_change(at)

  since = @latest.retired.take() else panic("only an old version comes back")
  @latest.old_times.push(Period { from: max(since, @latest.from), until: at })
}

pub fn Version.delete(edit self, at: Moment) {
  require @can_change(at)

  @latest = Stay { ..@latest, until: at }
}
