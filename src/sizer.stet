// Sizes one thread's part of a tier, a batch of links at a time, and passes on their overflow.
part proofs/sizer

import ./equipment
import ./erlang { Span }
import ./feeding { FedLink, Feeding, Route, are_busy_hours, has_overflow, is_listed }
import ./network { Link, Network }
import ./peaks { first_peak }
import ./plan { SizedLink, are_loads, copy_loads_at, has_peak, is_sized, is_sized_at }
import ./recurrence { is_blocking, is_enough }
import ./search { Demand }
import ./targets

// How many links a thread sizes side by side.
pub const batch_size = 64

// Sizes the links from place `first` on, and returns those that they overflow onto.
pub fn size_part(
  network: Network,
  settled_loads: [List<F64>],
  first: Size,
  edit sized: [SizedLink],
) -> List<FedLink> {
  require first + sized.size <= network.links.size

  claim if succeeds { are_done(network, settled_loads, first, sized) }
  claim if succeeds and is_cut(network, first) and is_cut(network, first + sized.size) {
    are_fed(network, first, sized, result)
  }

  hour_count = network.hours.size
  var sizer = Sizer.new(min(sized.size, batch_size) * hour_count), overflow = Feeding.new(first)
  var start: Size = 0
  while start < sized.size {
    invariant overflow.next == first + start, identical(overflow.added, sized[..start])

    end = min(start + batch_size, sized.size)
    numbers = network.tiers.links[first + start..first + end]
    network.prefetch_links(numbers)
    for link in numbers {
      network.prefetch_traffic(link)
      if network.links[link].overflow is some(onto) { network.prefetch_traffic(onto) }
    }

    sizer.load(network, settled_loads, first + start, end - start)
    sizer.buy(network, numbers, edit sized[start..end])
    spec (earlier, bought) = (overflow.added, sized[start..end])
    sizer.pass_overflow(network, numbers, edit sized[start..end], edit overflow)
    proof batch_is_done(network, settled_loads, first, earlier, bought, sized[start..end])
    start = end
  }

  proof if is_cut(network, first) and is_cut(network, first + sized.size) {
    part_is_fed(network, overflow)
  }

  overflow.finish()
}

// Sizes a batch of links at a time. `loads` has the hours of each, end to end, until the quiet
// ones are dropped. `hours` then says which are left.
type Sizer { loads: List<F64>, hours: List<u32>, shares: List<F64> }

fn Sizer.new(room: Size) -> Sizer {
  Sizer {
    loads: List.filled(room, 0.0),
    hours: List.filled(room, u32(0)),
    shares: List.filled(room, 0.0),
  }
}

// Starts a batch of `count` links, from place `first` on.
fn Sizer.load(edit self, network: Network, settled_loads: [List<F64>], first: Size, count: Size) {
  claim every at in 0..count {
    are_loads(network, settled_loads, first + at, row(@loads, at, network.hours.size))
  }

  hour_count = network.hours.size
  for at in 0..count {
    invariant every i in 0..at {
      are_loads(network, settled_loads, first + i, row(@loads, i, hour_count))
    }

    spec before = @loads
    copy_loads_at(network, settled_loads, first + at, edit @loads.chunk(at, hour_count))
    proof earlier_rows_are_kept(before, @loads, at, hour_count)
  }
}

// Blocking rises with load, so the circuits that do for the busiest hour do for every hour.
fn Sizer.buy(self, network: Network, numbers: [Size], edit sized: [SizedLink]) {
  require numbers.size == sized.size

  claim if succeeds { are_rows(@loads, network.hours.size, sized, 0) }
  claim if succeeds {
    every at, number in numbers {
      number < network.links.size and is_sized(network.links[number], sized[at])
    }
  }

  for at in 0..sized.size {
    invariant every earlier in 0..at { has_peak(sized[earlier]) }
    invariant are_rows(@loads, network.hours.size, sized[..at], 0)

    hourly = @loads.chunk(at, network.hours.size)
    busiest = first_peak(hourly)
    sized[at] = SizedLink {
      busiest_hour: busiest,
      load: hourly[busiest],
      hourly: proof_only(hourly),
    }
  }

  needed = search.fewest_circuits(List.filled_by(numbers.size, at => {
    Demand { load: sized[at].load, target: network.links[numbers[at]].target }
  }))

  for at, number in numbers {
    invariant every done in 0..at {
      numbers[done] < network.links.size and is_sized(network.links[numbers[done]], sized[done])
    }

    link = network.links[number]
    sized[at].equipment = equipment.buy(needed[at], link.module_size, link.price)
    proof modules_are_fewest(link, sized[at], needed[at])
  }
}

// Works out the links' blocking, and adds what they block to their overflow links' loads.
fn Sizer.pass_overflow(
  edit self,
  network: Network,
  numbers: [Size],
  edit sized: [SizedLink],
  edit overflow: Feeding,
) {
  proved require overflow.is_valid(network), overflow.next == overflow.first + overflow.added.size
  proved require are_rows(@loads, network.hours.size, sized, 0),
    every link in sized { has_peak(link) }

  claim every at, link in sized { has_blocking(link, (old sized)[at]) }
  claim overflow.is_valid(network), identical(overflow.added, old overflow.added + sized)
  claim overflow.first == old overflow.first, overflow.next == old overflow.next + sized.size

  spec first = overflow.next
  var routes = List<Route>()
  for at in 0..sized.size {
    invariant routes.size == at, are_routes(network, overflow, first, routes)

    routes.push(overflow.next_route(network))
  }

  spans = @find_blocking(sized, routes, network.hours.size)
  for at, span in spans {
    invariant every done in 0..at { has_blocking(sized[done], (old sized)[done]) }
    invariant identical(overflow.added, old overflow.added + sized[..at])

    (loads, shares) = (@loads[span.start..span.end], @shares[span.start..span.end])
    hours = @hours[span.start..span.end]

    // The proof of the target is about the whole recurrence, but these shares had a late start.
    if not targets.all_meet(shares, network.links[numbers[at]].target) {
      panic("a link misses its target")
    }

    busiest = find_hour(hours, sized[at].busiest_hour)
    sized[at].blocking = shares[busiest]
    overflow.add(network, routes[at], sized[at], hours, loads, shares)
  }
}

fn find_hour(hours: [u32], wanted: Size) -> Size {
  claim result < hours.size and hours[result] == wanted

  at = hours.partition_point(hour => hour < wanted)
  if hours[at] != wanted { panic("the busiest hour is never dropped") }
  at
}

// Drops each link's quiet hours, and works out its blocking in the rest. Returns where those are.
fn Sizer.find_blocking(
  edit self,
  sized: [SizedLink],
  routes: [Route],
  hour_count: Size,
) -> List<Span> {
  proved require routes.size == sized.size, are_rows(@loads, hour_count, sized, 0)

  claim result.size == sized.size
  claim every at, span in result {
    is_span(span, @hours, @loads, sized[at], routes[at].floor)
      and erlang.is_found(span, @loads, @shares)
  }

  var spans = List<Span>(), end: Size = 0
  for at, link in sized {
    invariant spans.size == at, are_rows(@loads, hour_count, sized, at), erlang.are_in_order(spans)
    invariant every i, span in spans {
      span.end <= end and is_span(span, @hours, @loads, sized[i], routes[i].floor)
    }

    spec before = self
    (start, quiet) = (end, feeding.least_kept_load(link, routes[at].floor))
    end = drop_quiet_hours(edit @loads, edit @hours, at * hour_count, hour_count, start, quiet)
    prove identical(link.hourly, before.loads[at * hour_count..at * hour_count + hour_count])

    spans.push(Span { circuits: link.equipment.circuits, start, end })
  }

  erlang.find_blocking(@loads, spans, edit @shares)
  spans
}

// Moves the loads that are at least `quiet`, of the `count` at `from`, back to `to`. Returns where
// they end. Each is stored before it's tested, so that there's no branch to mispredict.
fn drop_quiet_hours(
  edit loads: [F64],
  edit hours: [u32],
  from: Size,
  count: Size,
  to: Size,
  quiet: F64,
) -> Size {
  require to <= from, from + count <= loads.size, hours.size == loads.size, count <= u32.max_value()

  spec hourly = (old loads)[from..from + count]
  claim to <= result <= to + count,
    are_busy_hours(hours[to..result], loads[to..result], hourly, quiet)
  claim every i in 0..to {
    identical(loads[i], (old loads)[i]) and hours[i] == (old hours)[i]
  }

  claim every i in from + count..loads.size { identical(loads[i], (old loads)[i]) }

  var end: Int = to
  for hour in 0..count {
    // So no load is overwritten before it's read.
    invariant to <= end <= to + hour

    load = loads[from + hour]
    (loads[end], hours[end]) = (load, u32(hour))
    end += Int(load >= quiet)
  }

  end
}
