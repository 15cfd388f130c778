// What the stays and requests of a timeline add up to. Only claims use this module.
import ../prices { ClassId, PriceTable }
import ../storage
import ../timeline { Request, Timeline }
import ../usage { Charge }
import ../versions { Period, Stay, Version, overlap }

// One of the quantities that a bill counts.
pub type Meter = class(id: ClassId, charge: Charge) | transfer

// How much of a quantity, which is for one charge in one class, goes on this meter.
pub spec fn Meter.share(self, class: ClassId, charge: Charge, quantity: Int) -> Int {
  if self == :class(class, charge) { quantity } else { 0 }
}

pub spec fn Meter.of_timeline(self, timeline: Timeline, table: PriceTable, period: Period) -> Int {
  @of_versions(timeline.versions, table, period) + @of_requests(timeline.requests, table, period)
}

pub spec fn Meter.of_versions(self, versions: [Version], table: PriceTable, period: Period) -> Int {
  versions.sum(version => @of_version(version, table, period))
}

pub spec fn Meter.of_version(self, version: Version, table: PriceTable, period: Period) -> Int {
  @of_stays(version.earlier + [version.latest], version.size, table, period)
}

pub spec fn Meter.of_stays(
  self,
  stays: [Stay],
  size: Int,
  table: PriceTable,
  period: Period,
) -> Int {
  stays.sum(stay => @of_stay(stay, size, table, period))
}

pub spec fn Meter.of_stay(self, stay: Stay, size: Int, table: PriceTable, period: Period) -> Int {
  :class(class, charge) = self else return 0
  if class != stay.class { return 0 }
  terms = table.classes.get(class) else return 0
  present = overlap(stay.from, stay.until, period)
  as_old = stay.time_as_old(period)
  padded = max(size, terms.minimum_bytes)
  unserved = if stay.until is some(end) and period.from <= end < period.until {
    max(0, storage.minimum_micros(terms) - (end.micros() - stay.from.micros()))
  } else {
    0
  }

  match charge {
    :storage => size * (present - as_old)
    :old_versions => size * as_old
    :padding => (padded - size) * present
    :early_removal => padded * unserved
    else => 0
  }
}

pub spec fn Meter.of_requests(
  self,
  requests: [(Moment, Request)],
  table: PriceTable,
  period: Period,
) -> Int {
  requests.sum(((at, request)) => {
    if period.from <= at < period.until { @of_request(request, table) } else { 0 }
  })
}

pub spec fn Meter.of_request(self, request: Request, table: PriceTable) -> Int {
  match request {
    :write(class) => @share(class, :writes, 1)
    :delete(class) => @share(class, :deletes, 1)
    :move(from, to, bytes) => {
      is_upward = table.storage_price(from) < table.storage_price(to)
      @share(to, :moves_in, 1) + @share(from, :retrieval, if is_upward { bytes } else { 0 })
    }
    :read(class, count, bytes_each, is_internal) => {
      sent = if self is :transfer and not is_internal { count * bytes_each } else { 0 }
      @share(class, :reads, count) + @share(class, :retrieval, count * bytes_each) + sent
    }
  }
}
