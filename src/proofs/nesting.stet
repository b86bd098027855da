// The lemmas that let a proof join up the changes to a Nesting.

part of nesting

pub proof fn keeping_follows(now: Nesting, before: Nesting) {
  require now.keeps(before)

  about now.keeps(before)
  claim now.follows(before, [])
}

pub proof fn adding_follows(now: Nesting, before: Nesting, item: Item) {
  require now.adds(before, item)

  about now.adds(before, item)
  claim now.follows(before, [item])
}
