// One version of an object, and the classes that it has been in.
import ./prices { ClassId, Count }

// Like every span of time here, a period includes its start and leaves out its end.
pub data Period { from: Moment, until: Moment } where from <= until

pub fn Period.has(self, moment: Moment) -> Bool { @from <= moment < @until }

// An unbroken time in one class. `until` is none if the version is still there.
pub data Stay { class: ClassId, from: Moment, until: Moment? } where from <= (until else from)

pub spec fn Stay.covers(self, moment: Moment) -> Bool {
  @from <= moment and (if @until is some(end) { moment < end } else { true })
}

// Returns how much of the stay falls in the period.
pub fn Stay.micros_in(self, period: Period) -> Count {
  claim result == overlap(@from, @until, period)

  start = max(@from, period.from)
  end = min(@until else period.until, period.until)
  if start < end { end.micros() - start.micros() } else { 0 }
}

// The microseconds of the period that come before a moment.
spec fn elapsed(period: Period, moment: Moment) -> Int {
  min(max(moment.micros(), period.from.micros()), period.until.micros()) - period.from.micros()
}

// The microseconds of the period that lie between two moments, the second of which may never come.
pub spec fn overlap(from: Moment, until: Moment?, period: Period) -> Int {
  elapsed(period, until else period.until) - elapsed(period, from)
}

pub type Version {
  pub readonly size: Count,
  pub readonly created: Moment,
  pub readonly earlier: List<Stay>,
  pub readonly latest: Stay,
  pub readonly retired: Moment?,  // When it became an old version, if it has.
}
  claim @created <= @latest.from
  claim every stay in @earlier { stay.until is some(end) and end <= @latest.from }

  // The earlier stays fill the time up to the latest one, with no gap and no overlap.
  claim every moment: Moment {
    @earlier.count(stay => stay.covers(moment))
      == if @created <= moment < @latest.from { 1 } else { 0 }
  }
  claim every period: Period {
    @earlier.sum(stay => overlap(stay.from, stay.until, period))
      == overlap(@created, @latest.from, period)
  }

pub fn Version.new(size: Count, class: ClassId, at: Moment) -> Version {
  latest = Stay { class, from: at, until: none }
  Version { size, created: at, earlier: [], latest, retired: none }
}

pub fn Version.deleted(self) -> Moment? { @latest.until }

pub fn Version.stays(self) -> List<Stay> {
  // While the version exists it's in exactly one class, and at other times it's in none.
  claim every moment: Moment {
    result.count(stay => stay.covers(moment))
      == if @created <= moment and (if @deleted() is some(end) { moment < end } else { true }) {
        1
      } else {
        0
      }
  }

  // In any period, its stays add up to the time for which it existed.
  claim every period: Period {
    result.sum(stay => overlap(stay.from, stay.until, period))
      == overlap(@created, @deleted(), period)
  }

  @earlier + [@latest]
}

pub fn Version.move_to(edit self, class: ClassId, at: Moment) {
  require @deleted() is none, @latest.from <= at
  claim @latest == Stay { class, from: at, until: none }

  @earlier.push(Stay { ..@latest, until: at })
  @latest = Stay { class, from: at, until: none }
}

// Makes it an old version. It stays where it is, and its minimum stay goes on running.
pub fn Version.retire(edit self, at: Moment) { @retired = at }

pub fn Version.delete(edit self, at: Moment) {
  require @deleted() is none, @latest.from <= at

  @latest = Stay { ..@latest, until: at }
}
