// Networks for tests.
import math
import random
import ./input
import ./names { Names }
import ./network { Link, Network }
import ./targets { Target }
import ./traffic { Traffic }

// Reads rows that have two hours, am and pm.
pub fn of_rows(rows: [Str]) -> Network {
  input.parse("link,overflow,module,price,target,am,pm\n{rows.join("\n")}", 0.01)
}

// Has chains, links that share an overflow link, idle hours and links with no traffic of their own,
// in no particular order.
pub fn generated(seed: u64, link_count: Size, hour_count: Size) -> Network {
  var rng = random.new(seed), numbers = List<Size>.filled_by(link_count, i => i)
  rng.shuffle(edit numbers)

  targets: [Target; 5] = [0.000001, 0.01, 0.02, 0.2, 0.9]
  var link_names = Names.new(), own_traffic = Traffic.new(hour_count)
  var links = List.filled_by(link_count, number => {
    link_names.push("link{number}")
    peak = [0.0, 0.001, 2.0, 10.0, 40.0][rng.below(5)]
    Link {
      overflow: none,
      module_size: u32([1, 1, 2, 24, 30][rng.below(5)]),
      price: 12.34,
      target: targets[rng.below(5)],
      traffic: own_traffic.add(List.filled_by(hour_count, _ => if rng.below(5) == 0 {
        0.0
      } else {
        peak * rng.float()
      })),
    }
  })

  for at in 1..link_count {
    if rng.below(5) > 0 { links[numbers[at]].overflow = numbers[rng.below(at)] }
  }

  Network.new(List.filled_by(hour_count, hour => "h{hour}"), links, link_names, own_traffic)
}

// Returns the CSV of a small national network. Each tier has three times the links of the one that
// it overflows onto, and traffic follows a noisy daily curve.
pub fn national_csv(seed: u64, hour_count: Size, final_peak: F64) -> Text {
  var rng = random.new(seed), text = "link,overflow,module,price,target"
  for hour in 0..hour_count { text.add(",h{hour}") }
  for tier, target in ["0.005", "", "0.02", "0.1"] {
    for i in 0..3.pow(tier) {
      onto = if tier == 0 { "" } else { "t{tier - 1}-{rng.below(3.pow(tier - 1))}" }
      text.add("\nt{tier}-{i},{onto},{[1, 24, 30][rng.below(3)]},990.50,{target}")
      peak = final_peak / F64(3.pow(tier)) * (0.05 + rng.float())
      peak_hour = 12.0 * rng.float()
      for hour in 0..hour_count {
        level = 0.525 + 0.475 * ((F64(hour) - peak_hour) * math.tau / 24.0).cos()
        text.add(",{(peak * level * (1.0 - 0.15 * rng.float())).to_fixed(2)}")
      }
    }
  }

  text
}

pub fn national(seed: u64, hour_count: Size, final_peak: F64) -> Network {
  input.parse(national_csv(seed, hour_count, final_peak), 0.01)
}

// A number from 10 to the power `low` up to 10 to the power `high`, with each power as likely.
pub fn of_any_scale(edit rng: random.Rng, low: F64, high: F64) -> F64 {
  10.0.pow(low + (high - low) * rng.float())
}

// A short chain of links of any size that's accepted. A link's hours differ by anything from less
// than an F32 can show to most of its load, and a large module may leave it far from full.
pub fn heavy(seed: u64) -> Network {
  var rng = random.new(seed), text = "link,overflow,module,price,target,h0,h1,h2"
  targets = ["0.000000001", "0.000001", "0.00003", "0.01", "0.5", "0.9999", "0.999999999"]
  count = 2 + rng.below(3)
  for i in 0..count {
    peak = of_any_scale(edit rng, [-9.0, 3.0, 7.0][rng.below(3)], 9.0)
    modules = [1.0, 30.0, 20.0 * peak.sqrt() * rng.float()]
    module = modules[rng.below(3)].to_int_clamped(1, 1_000_000_000)
    onto = if i + 1 < count { "{i + 1}" } else { "" }
    text.add("\n{i},{onto},{module},1,{targets[rng.below(targets.size)]}")
    for _ in 0..3 {
      text.add(",{peak * (1.0 - of_any_scale(edit rng, -9.0, 0.0))}")
    }
  }

  input.parse(text, 0.01)
}
