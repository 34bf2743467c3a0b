// The order in which a log's containers pass the gate. A log is checked in this order, and each
// bay's events are played in it.
import ./gate_log { Stay }

pub type Kind = pickup | arrival

// A container passes the gate, at one end of the stay with this index.
pub data Passage { time: Moment, kind: Kind, stay: Size }

spec fn has_ends_of(all: [Passage], stay: Stay, at: Size) -> Bool {
  all.has(Passage { time: stay.arrived, kind: :arrival, stay: at })
    and if stay.left is some(left) { all.has(Passage { time: left, kind: :pickup, stay: at }) }
}

pub fn passages(stays: [Stay]) -> List<Passage> {
  claim every at, stay in stays { has_ends_of(result, stay, at) }

  // In the same second, pickups go before arrivals, and each go in the order of their containers'
  // names. The order of the rows mustn't decide, since they may be sorted by when the trucks came.
  claim every passage in result { passage.stay < stays.size }
  claim every at in 1..result.size {
    (a, b) = (result[at - 1], result[at])
    if a.time.seconds() != b.time.seconds() {
      a.time < b.time
    } else if a.kind != b.kind {
      a.kind is :pickup
    } else {
      stays[a.stay].container <= stays[b.stay].container
    }
  }

  var by_name = List.filled_by(stays.size, at => at), all = List<Passage>()
  by_name.sort_by(at => stays[at].container[..])
  for done, at in by_name {
    invariant every each in by_name[..done] { has_ends_of(all, stays[each], each) }
    invariant every passage in all { passage.stay < stays.size }
    invariant every passage in all {
      every later in by_name[done..] { stays[passage.stay].container <= stays[later].container }
    }

    invariant all.sorted((a, b) => stays[a.stay].container < stays[b.stay].container)

    stay = stays[at]
    all.push(Passage { time: stay.arrived, kind: :arrival, stay: at })
    if stay.left is some(left) { all.push(Passage { time: left, kind: :pickup, stay: at }) }
  }

  // This leaves ties in the order of their names, and is faster than one sort that compares both.
  all.sort_by_int(passage => 2 * passage.time.seconds() + Int(passage.kind is :arrival))
  all
}
