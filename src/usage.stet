// Adds up what is billed in a period, before any price is put on it.
import big { Nat }
import ./exact
import ./history { Object }
import ./prices { ClassId, Price, PriceTable, StorageClass }
import ./spec/billing
import ./spec/meters { Meter }
import ./storage
import ./timeline { Request, Timeline }
import ./versions { Period, Version }

pub type Unit = byte_microseconds | bytes | requests

// What a class charges for, in the order of a bill.
pub table Charge | label: Str             | unit: Unit {
  storage        | "storage"              | :byte_microseconds
  old_versions   | "old versions"         | :byte_microseconds
  padding        | "small-object padding" | :byte_microseconds
  early_removal  | "early removal"        | :byte_microseconds
  writes         | "writes"               | :requests
  reads          | "reads"                | :requests
  moves_in       | "moves in"             | :requests
  deletes        | "deletes"              | :requests
  retrieval      | "retrieval"            | :bytes
}

pub fn Charge.price_in(self, class: StorageClass) -> Price {
  match self {
    :storage | :old_versions | :padding | :early_removal => class.per_gb_month
    :writes => class.per_1000_writes
    :reads => class.per_1000_reads
    :moves_in => class.per_1000_moves_in
    :deletes => class.per_1000_deletes
    :retrieval => class.per_gb_retrieved
  }
}

pub type Usage {
  pub readonly quantities: Map<(ClassId, Charge), Nat> = Map(),
  pub readonly transferred_bytes: Nat = Nat.zero(),
}
  // Zeros are left out.
  claim every _, quantity in @quantities { quantity.value() > 0 }

pub spec fn Usage.on(self, meter: Meter) -> Int {
  match meter {
    :class(class, charge) => @quantities.get((class, charge))?.value() else 0
    :transfer => @transferred_bytes.value()
  }
}

// Whether it's what the billing rules say that the object used in the period.
pub spec fn Usage.is_of(self, object: Object, table: PriceTable, period: Period) -> Bool {
  every meter: Meter { @on(meter) == billing.due(meter, object, table, period) }
}

pub fn Usage.empty() -> Usage { Usage {} }

pub fn Usage.of(timeline: Timeline, table: PriceTable, period: Period) -> Usage {
  claim every meter: Meter {
    result.on(meter) == meter.of_timeline(timeline, table, period)
  }

  var usage = Usage {}
  for done, version in timeline.versions {
    invariant every meter: Meter {
      usage.on(meter) == meter.of_versions(timeline.versions[..done], table, period)
    }

    usage.add_version(version, table, period)
  }

  for done, (at, request) in timeline.requests {
    invariant every meter: Meter {
      usage.on(meter)
        == meter.of_versions(timeline.versions, table, period)
          + meter.of_requests(timeline.requests[..done], table, period)
    }

    if period.has(at) { usage.add_request(request, table) }
  }

  usage
}

pub fn Usage.has_class(self, class: ClassId) -> Bool {
  claim result == any charge in Charge.all { @on(:class(class, charge)) > 0 }

  @quantities.any(((id, _), _) => id == class)
}

pub fn Usage.add_all(edit self, other: Usage) {
  claim every meter: Meter { @on(meter) == (old self).on(meter) + other.on(meter) }

  for (class, charge), quantity in other.quantities {
    invariant every meter: Meter {
      is_done = meter is :class(id, each) and not _rest.has((id, each))
      @on(meter) == (old self).on(meter) + if is_done { other.on(meter) } else { 0 }
    }

    @add(class, charge, quantity)
  }

  @transferred_bytes = @transferred_bytes.add(other.transferred_bytes)
}

fn Usage.add_version(edit self, version: Version, table: PriceTable, period: Period) {
  claim every meter: Meter {
    @on(meter) == (old self).on(meter) + meter.of_version(version, table, period)
  }

  stays = version.stays()
  for done, stay in stays {
    invariant every meter: Meter {
      @on(meter)
        == (old self).on(meter) + meter.of_stays(stays[..done], version.size, table, period)
    }

    measured = storage.measure(version, stay, table.classes[stay.class], period)
    @add(stay.class, :storage, measured.current)
    @add(stay.class, :old_versions, measured.retained)
    @add(stay.class, :padding, measured.padding)
    @add(stay.class, :early_removal, measured.unserved)
  }
}

fn Usage.add_request(edit self, request: Request, table: PriceTable) {
  claim every meter: Meter {
    @on(meter) == (old self).on(meter) + meter.of_request(request, table)
  }

  match request {
    :write(class) => @add(class, :writes, exact.whole(1))
    :delete(class) => @add(class, :deletes, exact.whole(1))
    :move(from, to, bytes) => {
      @add(to, :moves_in, exact.whole(1))

      // Without this, a move out of an archive would be a way to read from it for free.
      if table.is_cheaper(from, than: to) { @add(from, :retrieval, exact.whole(bytes)) }
    }
    :read(class, count, bytes_each, is_internal) => {
      bytes = exact.product(count, bytes_each)
      @add(class, :reads, exact.whole(count))
      @add(class, :retrieval, bytes)
      if not is_internal { @transferred_bytes = @transferred_bytes.add(bytes) }
    }
  }
}

fn Usage.add(edit self, class: ClassId, charge: Charge, quantity: Nat) {
  claim every meter: Meter {
    @on(meter) == (old self).on(meter) + meter.share(class, charge, quantity.value())
  }

  if quantity.is_zero() { return }
  edit total = @quantities.get_or_insert((class, charge), Nat.zero())
  total = total.add(quantity)
}
