// A seed never changes a result, so a test of one has to see where searches go.

// The bucket where the search for a pair goes on if its caller's home is full.
pub fn overflow_bucket(table: FrameTable, caller: Node, frame: Frame) -> Int {
  table.index.probe(caller, frame).overflow
}

pub fn home_bucket(table: FrameTable, caller: Node) -> Int { table.index.probe(caller, 0).home }
