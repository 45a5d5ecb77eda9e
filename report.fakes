// Where the last report's search for a function's row began, for tests of the seed.
pub fn first_slot_of(workspace: Workspace, function: Function) -> Int {
  workspace.sums.first_slot(function)
}
