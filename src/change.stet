// How much a function, or a group of them, did in each run.

pub data Usage { calls: Int = 0, own: Int = 0 }
pub data Change { before: Usage, after: Usage }

// Time spent waiting for other functions is left out, since it's counted as theirs.
pub fn Change.added(self) -> Int { @after.own - @before.own }
