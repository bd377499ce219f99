// The places of one location, which are numbered from 0.

pub type Places {
  pub readonly capacity: Size,
  pub readonly free: Size,
  // This only grows as places are taken, so a large capacity costs nothing until it's used.
  is_taken: List<Bool>,
}
  claim @is_taken.size <= @capacity
  claim @free == @capacity - @is_taken.count(is_taken => is_taken)

pub fn Places.new(capacity: Size) -> Places {
  claim result.capacity == capacity and result.free == capacity
  claim every number: Size { not result.is_held(number) }

  Places { capacity, free: capacity, is_taken: [] }
}

pub fn Places.is_held(self, number: Size) -> Bool { number < @is_taken.size and @is_taken[number] }

pub fn Places.is_free(self, number: Size) -> Bool { number < @capacity and not @is_held(number) }

// Returns the lowest `count` numbers that are free.
pub fn Places.first_free(self, count: Size) -> List<Size> {
  proved require count <= @free
  claim result.size == count and result.all_distinct(number => number)
  claim every number in result { @is_free(number) }

  var numbers = List<Size>(), next: Size = 0
  while numbers.size < count {
    invariant numbers.size == next - @is_taken[..min(next, @is_taken.size)].count(taken => taken)
    invariant numbers.size <= count and numbers.all_distinct(number => number)
    invariant every number in numbers { number < next and @is_free(number) }
    decreases @capacity - next

    if not @is_held(next) { numbers.push(next) }
    next += 1
  }

  numbers
}

pub fn Places.hold(edit self, number: Size) {
  proved require @is_free(number)
  claim @capacity == old @capacity and @free == old @free - 1
  claim every other: Size {
    @is_held(other) == (other == number or (old self).is_held(other))
  }

  @is_taken.grow_to(number + 1, false)
  @is_taken[number] = true
  @free -= 1
}

pub fn Places.vacate(edit self, number: Size) {
  proved require @is_held(number)
  claim @capacity == old @capacity and @free == old @free + 1
  claim every other: Size {
    @is_held(other) == (other != number and (old self).is_held(other))
  }

  @is_taken[number] = false
  @free += 1
}
