// The places of one location, which are numbered from 0.

import sorted { SortedMap }

// The frontier never moves back, so no taken place is passed over again and again.
pub type Places {
  pub readonly capacity: Size,
  pub readonly free: Size,
  taken: Set<Size>,
  frontier: Size,  // Free places from here up aren't stored, so a large capacity costs nothing.
  gaps: SortedMap<Size, ()>,  // The free places below the frontier.
}
  claim every number in @taken { number < @capacity }
  claim @free == count_free(@taken, @capacity)
  claim @frontier <= @capacity and @gaps.is_valid()
  claim every number: Size {
    @gaps.has(number) == (number < @frontier and not @taken.has(number))
  }
  claim @gaps.size == count_free(@taken, @frontier)

// How many of the numbers below `end` aren't taken.
spec fn count_free(taken: Set<Size>, end: Size) -> Int {
  claim 0 <= result <= end

  if end == 0 { 0 } else { count_free(taken, end - 1) + Int(not taken.has(end - 1)) }
}

pub fn Places.new(capacity: Size) -> Places {
  claim result.capacity == capacity and result.free == capacity
  claim every number: Size { not result.is_held(number) }

  Places { capacity, free: capacity, taken: Set(), frontier: 0, gaps: SortedMap.new() }
}

pub fn Places.is_held(self, number: Size) -> Bool { @taken.has(number) }

pub fn Places.is_free(self, number: Size) -> Bool { number < @capacity and not @is_held(number) }

// Returns the lowest `count` numbers that are free.
pub fn Places.first_free(self, count: Size) -> List<Size> {
  proved require count <= @free
  claim terminates
  claim result.size == count and result.all_distinct(number => number)
  claim every number in result { @is_free(number) }
  claim every number in result {
    every lower in 0..number { @is_held(lower) or result.has(lower) }
  }

  var numbers = List<Size>(), next = @frontier
  for gap in @gaps.iter() {
    if numbers.size == count { return numbers }
    numbers.push(gap.key)
  }

  while numbers.size < count {
    invariant next <= @capacity and numbers.size == count_free(@taken, next)
    invariant every number in numbers { number < next and @is_free(number) }
    invariant every lower in 0..next { @is_held(lower) or numbers.has(lower) }
    decreases @capacity - next

    if not @is_held(next) { numbers.push(next) }
    next += 1
  }

  numbers
}

pub fn Places.hold(edit self, number: Size) {
  proved require @is_free(number)
  claim terminates
  claim @capacity == old @capacity and @free == old @free - 1
  claim every other: Size {
    @is_held(other) == (other == number or (old self).is_held(other))
  }

  @taken.add(number)
  @free -= 1
  _ = @gaps.remove(number)
  while @taken.has(@frontier) {
    decreases @capacity - @frontier

    @frontier += 1
  }
}

pub fn Places.vacate(edit self, number: Size) {
  proved require @is_held(number)
  claim @capacity == old @capacity and @free == old @free + 1
  claim every other: Size {
    @is_held(other) == (other != number and (old self).is_held(other))
  }

  _ = @taken.swap_remove(number)
  @free += 1
  if number < @frontier { _ = @gaps.put(number, ()) }
}
