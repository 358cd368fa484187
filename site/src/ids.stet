pub fn unused_id(used: [Int]) -> Int {
  claim not used.has(result)

  (used.max() else 0) + 1
}
