// The lemmas that let a proof join up the changes to a Nesting.

part of nesting

pub proof fn keeping_follows(now: Nesting, before: Nesting) {
  require now.keeps(before)

  about now.keeps(before)
  claim now.follows(before, [])
}

pub proof fn adding_follows(now: Nesting, before: Nesting, entry: Entry) {
  require now.adds(before, entry)

  about now.adds(before, entry)
  claim now.follows(before, [entry])
}
