// The lemmas about buckets' edges in nanoseconds.
part of scales

proof fn same_power(base: Int, exponent: Int) {
  claim power(base, exponent) == base.power(exponent)
}

proof fn powers_grow(low: Int, high: Int) {
  require 0 <= low <= high

  claim power(low, 256) <= power(high, 256)

  same_power(low, 256)
  power_grows_with_base(low, high, 256)
}

proof fn powers_rise(low: Int, high: Int, exponent: Int) {
  require 0 <= low < high, exponent >= 1
  decreases exponent

  claim 0 <= power(low, exponent) < power(high, exponent)

  if exponent > 1 { powers_rise(low, high, exponent - 1) }
}

proof fn rounding_keeps_order(edge: Int, position: Int) {
  require is_rounded_edge(edge, position)

  claim every latency: Int {
    if latency >= 0 {
      if is_under(latency, position) { latency <= edge } else { latency >= edge }
    }
  } by {
    if latency > edge {
      powers_grow(edge + 1, latency)
    } else {
      if latency < edge { powers_rise(latency, edge, 256) }
    }
  }
}

proof fn doubled(n: Int) {
  claim power(2 * n, 256) == power(2, 256) * power(n, 256)

  same_power(2 * n, 256)
  power_of_product(2, n, 256)
}

proof fn halving_once(edge: Int, position: Int) {
  require position >= 256, is_rounded_edge(edge, position)

  claim is_rounded_edge(edge / 2, position - 256)

  big.exponents_add(2, 256, position - 256)
  doubled(edge / 2)
  doubled(edge / 2 + 1)
  powers_grow(2 * (edge / 2), edge)
  powers_grow(edge + 1, 2 * (edge / 2 + 1))
}

proof fn halving_an_edge(edge: Int, position: Int, times: Int) {
  require 0 <= times <= doublings, position >= 256 * times, is_rounded_edge(edge, position)
  decreases times

  claim is_rounded_edge(edge >> times, position - 256 * times)

  if times > 0 {
    halving_an_edge(edge, position, times - 1)
    halving_once(edge >> (times - 1), position - 256 * (times - 1))
  }
}

pub proof fn later_edges_are_slower(earlier: Int, later: Int) {
  require 0 <= earlier <= later

  claim every latency: Int {
    if is_under(latency, earlier) { is_under(latency, later) }
  }
}

pub proof fn later_positions_are_slower(a: Int, a_position: Int, b: Int, b_position: Int) {
  require is_between(a, a_position, a_position + 1), is_between(b, b_position, b_position + 1)
  require 0 <= a_position < b_position

  claim a < b

  same_power(2, a_position + 1)
  same_power(2, b_position)
  power_grows_with_exponent(2, a_position + 1, b_position)
  if b <= a { powers_grow(b, a) }
}
