// How a store's trial can end.

// A store is blocked if it couldn't be given the release, which says nothing about its equipment.
pub type Outcome = passed | failed(reason: Text) | blocked(reason: Text)
