// Dickson's lemma: in an endless sequence of calls to finitely many functions, some function is
// called again with no argument smaller than before.

import ../axioms { Function }
import ./descent { argument_size, has_smaller_argument }
import ./meaning { Value }
import ./running { Count }

// Each call is to one of the functions, and has the right number of arguments.
pub spec fn is_declared(functions: Map<Text, Function>, called: Value) -> Bool {
  functions.get(called.constructor) is some(function)
    and function.parameters.size == called.fields.size
}

pub spec fn keeps_descending(nth: fn(Int) -> Value) -> Bool {
  every i: Count {
    every j: Count {
      if 0 <= i.value < j.value and nth(i.value).constructor == nth(j.value).constructor {
        has_smaller_argument(nth(i.value), nth(j.value))
      }
    }
  }
}

pub proof fn no_endless_descent(nth: fn(Int) -> Value, functions: Map<Text, Function>) {
  require every n: Count { is_declared(functions, nth(n.value)) }
  claim not keeps_descending(nth)

  if keeps_descending(nth) {
    spec regions = functions.entry_list()
      .map(entry => Region { name: entry.key, limits: entry.value.parameters.map(_ => none) })

    prove every each in regions { leaves(nth, each) } by { leaves_any_region(nth, each) }
    leaves_all(nth, regions)
  }
}

// The calls of one function whose arguments' sizes are below these limits, where it has any.
spec data Region { name: Text, limits: List<Int?> }

spec fn Region.includes(self, called: Value) -> Bool {
  called.constructor == @name and called.fields.size == @limits.size and every i, limit in @limits {
    if limit is some(size) { argument_size(called, i) < size }
  }
}

spec fn Region.below(self, called: Value, index: Int) -> Region {
  require 0 <= index < @limits.size

  Region { ..self, limits: @limits.with_item_at(index, argument_size(called, index)) }
}

spec fn Region.parts_below(self, called: Value) -> [Region] {
  range_list(0, @limits.size).map(i => @below(called, i))
}

spec fn is_outside_from(nth: fn(Int) -> Value, region: Region, start: Int) -> Bool {
  every n: Count {
    if n.value >= start { not region.includes(nth(n.value)) }
  }
}

spec fn leaves(nth: fn(Int) -> Value, region: Region) -> Bool {
  any start: Count { is_outside_from(nth, region, start.value) }
}

// Once the sequence has been in a region, it can only come back to one of a few smaller ones.
proof fn leaves_any_region(nth: fn(Int) -> Value, region: Region) {
  require keeps_descending(nth)
  decreases (
    region.limits.count(limit => limit is none),
    region.limits.sum(limit => max(limit else 0, 0)),
  )
  claim leaves(nth, region)

  prove every visit: Count {
    if visit.value >= 0 and region.includes(nth(visit.value)) { leaves(nth, region) }
  } by {
    spec smaller = region.parts_below(nth(visit.value))
    prove every i in 0..smaller.size { leaves(nth, smaller[i]) } by {
      leaves_any_region(nth, region.below(nth(visit.value), i))
    }

    leaves_with_its_parts(nth, region, visit)
  }
}

proof fn leaves_with_its_parts(nth: fn(Int) -> Value, region: Region, visit: Count) {
  spec called = nth(visit.value)
  spec smaller = region.parts_below(called)

  require keeps_descending(nth), visit.value >= 0, region.includes(called)
  require every each in smaller { leaves(nth, each) }

  claim leaves(nth, region)

  leaves_all(nth, smaller)
  prove every start: Count {
    if every each in smaller { is_outside_from(nth, each, start.value) } { leaves(nth, region) }
  } by {
    spec later = Count { value: max(start.value, visit.value + 1) }
    prove every n: Count {
      if n.value >= later.value { not region.includes(nth(n.value)) }
    } by {
      descending_enters_a_part(region, called, nth(n.value))
    }
  }
}

proof fn descending_enters_a_part(region: Region, earlier: Value, later: Value) {
  spec smaller = region.parts_below(earlier)

  require region.includes(earlier), region.includes(later), has_smaller_argument(earlier, later)

  claim any each in smaller { each.includes(later) }
}

proof fn leaves_all(nth: fn(Int) -> Value, regions: [Region]) {
  require every each in regions { leaves(nth, each) }
  decreases regions.size
  claim any start: Count {
    every each in regions { is_outside_from(nth, each, start.value) }
  }

  if regions.last() is some(last) {
    spec others = regions[..regions.size - 1]

    // The later of two starts does for both.
    leaves_all(nth, others)
  }
}
