import ./samples { archive, cool, day, hot, sample_table }

// Returns what a version's only stay is billed for in June, in byte-days.
fn byte_days(version: Version) -> List<Text> {
  class = sample_table().classes[version.latest.class]
  usage = measure(version, version.latest, class, Period { from: day(0), until: day(30) })
  [usage.current, usage.retained, usage.padding, usage.unserved].map(numerator => {
    exact.Fraction(numerator, exact.whole(micros_per_day)).mixed()
  })
}

fn stored(size: Count, class: Size, from: Int, until: Int) -> Version {
  var version = Version.new(size, class, day(from))
  version.delete(day(until))
  version
}

test "a single microsecond is counted" {
  expect byte_days(Version.new(1, hot, day(30) - 1us)) == ["1/86400000000", "0", "0", "0"]
}

test "an old version is billed apart from the time when it was current" {
  var version = Version.new(10, hot, day(-5))
  version.retire(day(5))
  version.delete(day(25))
  expect byte_days(version) == ["50", "200", "0", "0"]
}

test "a version that comes back is billed as old for the time between, and its stay goes on" {
  var version = Version.new(1, archive, day(-10))
  version.retire(day(-5))
  version.bring_back(day(4))
  version.delete(day(10))
  expect byte_days(version) == ["6", "4", "0", "160"]
}

test "a small object is padded to the minimum size" {
  expect byte_days(Version.new(0, cool, day(29))) == ["0", "0", "128000", "0"]
  expect byte_days(Version.new(127_999, cool, day(29))) == ["127999", "0", "1", "0"]
  expect byte_days(Version.new(128_000, cool, day(29))) == ["128000", "0", "0", "0"]
}

test "an early removal is billed for the unserved days, at the padded size" {
  expect byte_days(stored(1, archive, from: -100, until: 10)) == ["10", "0", "0", "70"]
  expect byte_days(stored(1, archive, from: -170, until: 10)) == ["10", "0", "0", "0"]
  expect byte_days(stored(1, archive, from: 3, until: 3)) == ["0", "0", "0", "180"]
  expect byte_days(stored(1, cool, from: 0, until: 29)) == ["29", "0", "3711971", "128000"]
}

test "a removal at midnight belongs to the month that begins then" {
  expect byte_days(stored(1, archive, from: -10, until: 0)) == ["0", "0", "0", "170"]
  expect byte_days(stored(1, archive, from: 20, until: 30)) == ["10", "0", "0", "0"]
}
