// Stops, loads and compartments are known by number, since their names may be blank or the same.

pub fn unused_id(used: [Int]) -> Int {
  claim not used.has(result)

  var id = used.size + 1
  while used.has(id) { id += 1 }
  id
}

pub fn are_distinct(ids: [Int]) -> Bool {
  claim result == every later in 0..ids.size {
    every earlier in 0..later { ids[earlier] != ids[later] }
  }

  Set.of(ids).size == ids.size
}
