// Counts the winning seeds of one match of two parents' pairs, a charm at a time.
import ./chart { Rosette }
import ./forecast { Stops, gaps }
import ./genes { Pair, Response }

// A winner can spare one charm at each stop, and for gold it can spare none. For each set of stops
// that have none left to spare, a tally says in how many ways some charms can fall and still win.
pub type Tally = List<Int> where it.size == 32

pub fn strict_for(prize: Rosette) -> Stops {
  if prize == :flawless { 31 } else { 0 }
}

pub const no_charms: Tally = List.filled(32, 1)

// The gaps that each of a match's four seeds would have.
pub type Falls = [Stops; 4]

pub fn falls_of(hers: Pair<Response>, his: Pair<Response>) -> Falls {
  [
    gaps(Pair { first: hers.first, second: his.first }),
    gaps(Pair { first: hers.first, second: his.second }),
    gaps(Pair { first: hers.second, second: his.first }),
    gaps(Pair { first: hers.second, second: his.second }),
  ]
}

pub fn with_charm(others: Tally, falls: Falls) -> Tally {
  proved require is_at_most(others, 64)
  claim result == added(others, falls)
  claim never panics

  List.filled_by(32, strict => falls.sum(it => if it & strict == 0 {
    others[it | strict]
  } else {
    0
  }))
}

pub fn is_below(one: Tally, other: Tally) -> Bool {
  claim result == lies_below(one, other)

  for strict in 0..32 {
    if one[strict] > other[strict] { return false }
  }

  true
}

pub spec fn added(others: [Int], falls: Falls) -> [Int] {
  claim result.size == 32
    and (every strict: Stops {
      result[strict] == falls.sum(it => onward(others, it, strict))
    })

  require others.size == 32

  range_list(0, 32).map(strict => falls.sum(it => onward(others, it, strict)))
}

pub spec fn onward(others: [Int], gap: Stops, strict: Stops) -> Int {
  if gap & strict == 0 { others[gap | strict] } else { 0 }
}

pub spec fn is_at_most(tally: Tally, limit: Int) -> Bool {
  every strict: Stops { 0 <= tally[strict] <= limit }
}

pub spec fn lies_below(one: [Int], other: [Int]) -> Bool {
  one.size == 32 == other.size and (every strict: Stops { one[strict] <= other[strict] })
}
