part of drawer

pub proof fn Drawer.covers_fewer(self, wheels: [Teeth], fewer: [Teeth]) {
  require @covers(wheels)
  require every teeth: Teeth {
    fewer.count(wheel => wheel == teeth) <= wheels.count(wheel => wheel == teeth)
  }

  claim @covers(fewer)
}

// No size is listed twice, so no wheel is counted twice.
proof fn Drawer.counts_each_once(self, wheels: [Teeth]) {
  claim @owned.entry_list().sum(entry => wheels.count(wheel => wheel == entry.key))
    == wheels.count(wheel => @owned.has(wheel))
  decreases wheels.size

  if wheels.last() is some(last) {
    rest = wheels[..wheels.size - 1]
    @counts_each_once(rest)
  }
}

pub proof fn Drawer.holds_what_it_covers(self, wheels: [Teeth]) {
  require @covers(wheels)
  claim @holds(wheels.size)

  if @cuttable.size == 0 {
    @counts_each_once(wheels)
    sum_le(
      @owned.entry_list(),
      entry => wheels.count(wheel => wheel == entry.key),
      entry => entry.value,
    )
  }
}

pub proof fn Drawer.has_a_spare(self, in_use: [Teeth], sizes: [Teeth]) {
  require @holds(in_use.size + 1), @has_sizes(sizes)
  claim any teeth in sizes { @can_spare(teeth, in_use) }

  entries = @owned.entry_list()
  if entries.first_where(entry => in_use.count(wheel => wheel == entry.key) < entry.value)
      is some(spare) {
    prove @can_spare(spare.key, in_use) and @can_supply_count(spare.key, 1)
  } else {
    // Every owned wheel is in use, so there must be a size that can be cut.
    @counts_each_once(in_use)
  }
}
