// For the proof that every link is sized for the load that it settles on.
part of plan

// Each lane has the peak of its own hours before `end`.
spec fn are_peaks(peaks: [F64; 8], erlangs: [F64], end: Int) -> Bool {
  0 <= end <= erlangs.size
    and (every peak in peaks { not peak.is_nan() })
    and every hour in 0..end { not (erlangs[hour] > peaks[hour % 8]) }
}

proof fn modules_are_fewest(link: Link, sized: SizedLink, needed: Size) {
  spec bought = sized.equipment

  require has_peak(sized), recurrence.is_fewest(needed, sized.load, link.target)
  require bought.circuits - link.module_size < needed <= bought.circuits
  require bought.module_size == link.module_size,
    bought.cost.units == bought.modules * link.price.units

  claim is_sized(link, sized)

  recurrence.more_circuits_are_enough(needed, bought.circuits, sized.load, link.target)
  recurrence.more_circuits_are_enough(
    bought.circuits - link.module_size,
    needed - 1,
    sized.load,
    link.target,
  )
  prove every load in sized.hourly { is_enough(bought.circuits, load, link.target) } by {
    recurrence.lighter_load_is_served(bought.circuits, load, sized.load, link.target)
  }
}
