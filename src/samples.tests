// Networks for tests.
import random
import ./erlang { Target }
import ./input
import ./network { Link, Network }

// Reads rows that have two hours, am and pm.
pub fn of_rows(rows: [Str]) -> Network {
  input.parse("link,overflow,module,price,target,am,pm\n{rows.join("\n")}", 0.01)
}

// Has chains, links that share an overflow link, idle hours and links with no traffic of their own,
// in no particular order.
pub fn generated(seed: u64, link_count: Size, hour_count: Size) -> Network {
  var rng = random.new(seed), numbers = List<Size>.filled_by(link_count, i => i)
  rng.shuffle(edit numbers)

  targets: [Target; 5] = [0.000001, 0.01, 0.02, 0.2, 0.9]
  var links = List.filled_by(link_count, number => {
    peak = [0.0, 0.001, 2.0, 10.0, 40.0][rng.below(5)]
    Link {
      name: "link{number}",
      overflow: none,
      module_size: [1, 1, 2, 24, 30][rng.below(5)],
      price: 12.34,
      target: targets[rng.below(5)],
      traffic: List.filled_by(hour_count, _ => if rng.below(5) == 0 {
        0.0
      } else {
        peak * rng.float()
      }),
    }
  })

  for at in 1..link_count {
    if rng.below(5) > 0 { links[numbers[at]].overflow = numbers[rng.below(at)] }
  }

  Network.new(List.filled_by(hour_count, hour => "h{hour}"), links)
}
