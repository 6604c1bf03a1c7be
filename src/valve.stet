// What a zone's valve should do.

// Every case but the first is a reason to be closed. README.md explains each.
pub type Valve = open | vetoed | quiet | idle | unsaved | unknown | waiting
