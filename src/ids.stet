// The ids of an exam's requirements, or of a program's pieces, for the saved rules. A tick names
// its requirement by id, and the matching tells pieces apart by theirs.
pub data Ids { used: List<Int>, next: Int }

spec fn Ids.are_distinct_and_below_next(self) -> Bool {
  opaque
  @used.all_distinct(id => id) and every id in @used { id < @next }
}

// They all differ, and so will the next.
pub fn Ids.are_sound(self) -> Bool {
  claim result == @are_distinct_and_below_next()

  every i, id in @used { id < @next and not @used[..i].has(id) }
}

// Each id that was ever given out is below `next`, so one that has gone can't come back.
pub fn Ids.are_not_reused_by(self, later: Ids) -> Bool {
  later.next >= @next and later.used.all(id => id >= @next or @used.has(id))
}
