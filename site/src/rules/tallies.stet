// How the winning seeds of one match of two parents' pairs are counted, a charm at a time.
import ./chart { Rosette }
import ./forecast { Stops, all_stops, gaps, no_stops, sets_of_stops }
import ./genes { Pair, Response }

// A winner may lack one charm at each stop, and for gold it may lack none. A stop is strict if no
// further charm may be lacking there. For each set of strict stops, a tally says in how many ways
// some charms can fall and still win.
pub type Tally = List<Int> where it.size == sets_of_stops

pub fn strict_for(prize: Rosette) -> Stops {
  if prize == :flawless { all_stops } else { no_stops }
}

pub const no_charms: Tally = List.filled(sets_of_stops, 1)

// The gaps that each of a match's four seeds would have.
pub type Falls = [Stops; 4]

pub fn falls_of(hers: Pair<Response>, his: Pair<Response>) -> Falls {
  [
    gaps(Pair { first: hers.first, second: his.first }),
    gaps(Pair { first: hers.first, second: his.second }),
    gaps(Pair { first: hers.second, second: his.first }),
    gaps(Pair { first: hers.second, second: his.second }),
  ]
}
