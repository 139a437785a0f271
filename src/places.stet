// Analysts may hold only some of the connections, so that they can't shut the rigs out.
must only panic explicitly  // A panic in a shared value's method would end the server.

pub shared port AnalystPlaces = Places { reserve, release }

// A connection owns one while it's an analyst's, so the place is freed however the connection ends.
pub unique type Place { id: Int } cleanup AnalystPlaces.release(id)

// `connections` is the number that the server allows in all.
pub type Places { connections: Size, held: Set<Int> = Set(), next_id: Int = 0 }
  claim 4 * @held.size <= 3 * @connections
  claim every id in @held { id < @next_id }
  claim every method { @connections == old @connections }

pub fn Places.new(connections: Size) -> Places { Places { connections } }

pub fn Places.reserve(edit self) -> Place? {
  // An analyst is refused only if one more would be over the share, and no place is given twice.
  claim if result is some(place) {
    @held.has(place.id) and not (old @held).has(place.id) and @held.size == (old @held).size + 1
  } else {
    4 * (@held.size + 1) > 3 * @connections and identical(self, old self)
  }

  if @held.size >= @connections * 3 / 4 { return none }
  id = @next_id
  @next_id += 1
  @held.add(id)
  Place { id }
}

pub fn Places.release(edit self, id: Int) {
  claim every other: Int { @held.has(other) == (other != id and (old @held).has(other)) }

  @held.swap_remove(id)
}
