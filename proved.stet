// Laws that compare several calls. This file isn't a `pub module`, so it's only here for its
// proofs.

import ./circle_map { CircleMap }

pub proof fn whole_periods_apart_is_the_same_key(map: CircleMap<Int>, a: Int, b: Int) {
  claim (map.wrap(a) == map.wrap(b)) == ((a - b) % map.period() == 0)
  claim if (a - b) % map.period() == 0 { identical(map.get(a), map.get(b)) }
}
