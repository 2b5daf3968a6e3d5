// Why counting toward the quota by hops is the same as counting each burst.
part of pattern

// What the first `n` bursts count toward the quota on one of the hops.
spec fn quota_of_hop(test: Pattern, bands: [Band], n: Int, hop: Int) -> Int {
  if not 0 <= hop < test.hops_hz.size or n <= hop { return 0 }
  (n - hop).ceil_div(test.hops_hz.size) * times_counted(test.channel(hop), bands)
}

proof fn one_more_turn(size: Int, n: Int, hop: Int) {
  require 0 <= hop < size, hop <= n
  claim (n + 1 - hop).ceil_div(size)
    == (n - hop).ceil_div(size) + if n % size == hop { 1 } else { 0 }
}

proof fn quota_by_hops(test: Pattern, bands: [Band], n: Int) {
  require 0 <= n <= test.count
  claim range_list(0, n).sum(number => times_counted(test.channel(number), bands))
    == range_list(0, test.hops_hz.size).sum(hop => quota_of_hop(test, bands, n, hop))
  decreases n

  if n > 0 {
    quota_by_hops(test, bands, n - 1)
    size = test.hops_hz.size
    turn = (n - 1) % size
    prove test.channel(n - 1) == test.channel(turn)
    prove every hop in 0..size {
      quota_of_hop(test, bands, n, hop)
        == quota_of_hop(test, bands, n - 1, hop)
          + if hop == turn { times_counted(test.channel(turn), bands) } else { 0 }
    } by {
      if hop <= n - 1 { one_more_turn(size, n - 1, hop) }
    }

    sum_differs_at(
      range_list(0, size),
      turn,
      hop => quota_of_hop(test, bands, n, hop),
      hop => quota_of_hop(test, bands, n - 1, hop),
    )
  }
}
