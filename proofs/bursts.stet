// Why sorting a pileup's bursts, and keeping the first few, gives what blame.stet says.

part of bursts

// A Burst has no cut, so these make both kinds of burst comparable.
spec fn specs(bursts: [Burst]) -> [SpecBurst] {
  bursts.map(burst => SpecBurst {
    first_write: burst.first_write,
    last_write: burst.last_write,
    bytes: burst.bytes,
    excess_bytes: burst.excess_bytes,
    cut: 0,
  })
}

spec fn uncut(bursts: [SpecBurst]) -> [SpecBurst] {
  bursts.map(burst => SpecBurst { ..burst, cut: 0 })
}

proof fn cuts_are_ignored(bursts: [SpecBurst]) {
  claim ranked(uncut(bursts)) == uncut(ranked(bursts))

  if bursts.last() is some(last) {
    earlier = bursts[..bursts.size - 1]
    cuts_are_ignored(earlier)
    prove uncut(bursts)[..bursts.size - 1] == uncut(earlier)
    prove uncut(ranked(earlier)).count(burst => burst.excess_bytes >= last.excess_bytes)
      == ranked(earlier).count(burst => burst.excess_bytes >= last.excess_bytes)
  }
}

proof fn one_more_stands(earlier: [Burst], latest: Burst, all: [SpecBurst], most: Int) {
  require all.last() is some(last) and latest.matches(last)
  require stand_for(earlier, all[..all.size - 1], most)
  claim stand_for(earlier + [latest], all, most)

  prove specs(earlier + [latest])[..earlier.size] == specs(earlier)
  prove uncut(all)[..all.size - 1] == uncut(all[..all.size - 1])

  largest_are_enough(uncut(all), most)
}

proof fn largest_stay(bursts: [SpecBurst], most: Int) {
  claim largest(largest(bursts, most), most) == largest(bursts, most)

  ranking_sorts(bursts)
  ranked_ones_stay(largest(bursts, most))
}

proof fn ranked_ones_stay(bursts: [SpecBurst]) {
  require are_ranked(bursts)
  claim ranked(bursts) == bursts

  if bursts.last() is some(last) { ranked_ones_stay(bursts[..bursts.size - 1]) }
}

// Where each of the ranked bursts came from.
spec fn sources_of(bursts: [SpecBurst]) -> [Int] {
  claim result.size == bursts.size

  last = bursts.last() else return []
  earlier = bursts[..bursts.size - 1]
  at = ranked(earlier).count(burst => burst.excess_bytes >= last.excess_bytes)
  sources_of(earlier)[..at] + [earlier.size] + sources_of(earlier)[at..]
}

proof fn ranking_is_stable(bursts: [SpecBurst]) {
  spec sources = sources_of(bursts)
  spec order = ranked(bursts)
  claim every at, source in sources { 0 <= source < bursts.size and order[at] == bursts[source] }
  claim every source: Int { sources.count_of(source) == Int(0 <= source < bursts.size) }
  claim every j in 0..bursts.size {
    every i in 0..j {
      sources[i] < sources[j] or order[i].excess_bytes > order[j].excess_bytes
    }
  }

  if bursts.last() is some(last) {
    earlier = bursts[..bursts.size - 1]
    ranking_is_stable(earlier)
    ranking_sorts(earlier)
    larger_ones_lead(ranked(earlier), last.excess_bytes)
  }
}

proof fn sorting_ranks(sorted: [Burst], bursts: [Burst]) {
  require sorted.sorted((a, b) => -a.excess_bytes < -b.excess_bytes)
  require keeps_ties(sorted, bursts, (a, b) => -a.excess_bytes < -b.excess_bytes)
  claim specs(sorted) == ranked(specs(bursts))

  ranking_sorts(specs(bursts))
  ranking_is_stable(specs(bursts))
  sources = sources_of(specs(bursts))
  gathered = range_list(0, bursts.size).map(at => bursts[sources[at]])
  prove specs(gathered) == ranked(specs(bursts))
  keeps_ties_by_indexes(gathered, bursts, sources, (a, b) => -a.excess_bytes < -b.excess_bytes)
  stable_sorts_agree(sorted, gathered, bursts, (a, b) => -a.excess_bytes < -b.excess_bytes)
}
