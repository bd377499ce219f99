// The places of one location, which are numbered from 0.

pub type Places {
  pub readonly capacity: Size,
  pub readonly free: Size,
  taken: Set<Size>,   // Free places aren't stored, so a large capacity costs nothing.
  search_from: Size,  // Every place below this one is taken.
}
  claim every number in @taken { number < @capacity }
  claim @free == count_free(@taken, @capacity)
  claim @search_from <= @capacity and every number in 0..@search_from { @taken.has(number) }

// How many of the numbers below `end` aren't taken.
spec fn count_free(taken: Set<Size>, end: Size) -> Int {
  claim 0 <= result <= end

  if end == 0 { 0 } else { count_free(taken, end - 1) + Int(not taken.has(end - 1)) }
}

pub fn Places.new(capacity: Size) -> Places {
  claim result.capacity == capacity and result.free == capacity
  claim every number: Size { not result.is_held(number) }

  Places { capacity, free: capacity, taken: Set(), search_from: 0 }
}

pub fn Places.is_held(self, number: Size) -> Bool { @taken.has(number) }

pub fn Places.is_free(self, number: Size) -> Bool { number < @capacity and not @is_held(number) }

// Returns the lowest `count` numbers that are free.
pub fn Places.first_free(self, count: Size) -> List<Size> {
  proved require count <= @free
  claim terminates
  claim result.size == count and result.all_distinct(number => number)
  claim every number in result { @is_free(number) }
  claim every number in result {
    every lower in 0..number { @is_held(lower) or result.has(lower) }
  }

  var numbers = List<Size>(), next = @search_from
  while numbers.size < count {
    invariant next <= @capacity and numbers.size == count_free(@taken, next)
    invariant every number in numbers { number < next and @is_free(number) }
    invariant every lower in 0..next { @is_held(lower) or numbers.has(lower) }
    decreases @capacity - next

    if not @is_held(next) { numbers.push(next) }
    next += 1
  }

  numbers
}

pub fn Places.hold(edit self, number: Size) {
  proved require @is_free(number)
  claim terminates
  claim @capacity == old @capacity and @free == old @free - 1
  claim every other: Size {
    @is_held(other) == (other == number or (old self).is_held(other))
  }

  @taken.add(number)
  @free -= 1
  while @taken.has(@search_from) {
    decreases @capacity - @search_from

    @search_from += 1
  }
}

pub fn Places.vacate(edit self, number: Size) {
  proved require @is_held(number)
  claim @capacity == old @capacity and @free == old @free + 1
  claim every other: Size {
    @is_held(other) == (other != number and (old self).is_held(other))
  }

  _ = @taken.swap_remove(number)
  @free += 1
  @search_from = min(@search_from, number)
}
