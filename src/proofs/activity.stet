// Shows that adding one action at a time gives a rule's totals.
part of activity

spec fn Activity.has_added(self, deed: Deed, was: Activity, table: PriceTable) -> Bool {
  @actions == was.actions + 1
    and @bytes.value() == was.bytes.value() + deed.version.size
    and @early_removal.exceeds(
      was.early_removal,
      removal_cost(deed, table),
      invoice.parts_per_unit(table),
    )
}

proof fn one_more(
  was: Activity,
  now: Activity,
  position: Int,
  deeds: [Deed],
  deed: Deed,
  table: PriceTable,
  period: Period,
) {
  require was.is_of(position, deeds, table, period)
  require if deed.rule == position and period.has(deed.at) {
    now.has_added(deed, was, table)
  } else {
    identical(now, was)
  }

  claim now.is_of(position, deeds + [deed], table, period)
}
