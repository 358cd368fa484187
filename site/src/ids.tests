test "there's always an id to give" (used: List<Int>) { expect not used.has(unused_id(used)) }
