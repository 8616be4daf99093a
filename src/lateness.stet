// README.md's rule for recovery, for claims to measure bursts.Recovery against.
//
// It takes one burst at a time, with all the collections that ended after it. None of it is built.
import ./runtime { Collection }
import ./units { Micros }

pub spec fn ends_late(collections: [Collection]) -> Bool {
  collections.last() is some(last) and last.is_late()
}

pub spec fn ends_on_time(collections: [Collection]) -> Bool {
  collections.last() is some(last) and not last.is_late()
}

pub spec fn ends_twice_on_time(collections: [Collection]) -> Bool {
  ends_on_time(collections) and ends_on_time(collections[..collections.size - 1])
}

// The collections as far as the first two in a row that are on time, or else all of them.
pub spec fn taken(collections: [Collection]) -> [Collection] {
  claim result.is_prefix_of(collections)
  claim result == collections or ends_twice_on_time(result)

  if collections.is_empty() { return [] }
  earlier = taken(collections[..collections.size - 1])
  if ends_twice_on_time(earlier) { earlier } else { collections }
}

// The time from the burst's end to that of the last late collection, or 0 if none is late.
pub spec fn time_late(burst_end: Int, collections: [Collection]) -> Int {
  claim result == 0 or ends_late(collections) or any next in 1..collections.size {
    collections[next - 1].ended == burst_end + result
      and collections[next - 1].is_late()
      and not collections[next].is_late()
  }

  last = collections.last() else return 0
  if last.is_late() { return last.ended - burst_end }
  time_late(burst_end, collections[..collections.size - 1])
}

pub spec fn is_recovery(
  time: Micros?,
  burst_end: Int,
  finished: [Collection],
  unfinished: Collection?,
) -> Bool {
  counted = if unfinished is some(running) and running.is_late() {
    finished + [running]
  } else {
    finished
  }

  match time {
    some(micros) => not ends_late(taken(counted)) and micros == time_late(burst_end, taken(counted))
    none => ends_late(taken(counted))
  }
}
