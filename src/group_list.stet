// The LIST of a `part groups` request, and the search for a group in it.

// An item of a request's list of groups. Both ends count, and may lie beyond any group's number.
pub data Range { low: i128, high: i128, written: Text }

pub fn Range.has(self, group: Int) -> Bool { @low <= group <= @high }

// A list can have over a hundred items, and is asked about every element, so it's searched by
// halves. `reaches` is sorted, and has each item's low end and how far any item goes on from there.
pub type GroupList { pub readonly items: List<Range>, reaches: List<Reach> }
  claim are_reaches(@items, @reaches)

data Reach { low: i128, high: i128 }

spec fn are_reaches(items: [Range], reaches: [Reach]) -> Bool {
  (every b, later in reaches {
    every a in 0..b {
      reaches[a].low <= later.low and reaches[a].high <= later.high
    }
  })
    and (every reach in reaches {
      any item in items { item.low <= reach.low and item.high == reach.high }
    })
    and every item in items {
      any reach in reaches { reach.low == item.low and reach.high >= item.high }
    }
}

pub fn GroupList.new(take items: List<Range>) -> GroupList {
  claim result.items == old items

  var reaches = List<Reach>()
  sorted = items.sorted_by(item => item.low)
  for done, item in sorted {
    invariant are_reaches(sorted[..done], reaches)
    invariant reaches.size == done and every i, reach in reaches { reach.low == sorted[i].low }

    high = if reaches.last() is some(last) { max(last.high, item.high) } else { item.high }
    reaches.push(Reach { low: item.low, high })
  }

  GroupList { items, reaches }
}

pub fn GroupList.has(self, group: Int) -> Bool {
  claim result == @items.any(item => item.has(group))

  count = @reaches.partition_point(reach => reach.low <= group)
  count > 0 and group <= @reaches[count - 1].high
}
