// Splits the numbers below some size into groups that can be merged.

pub type Groups {
  // Two items are in the same group if they have the same label.
  pub readonly labels: List<Int>,
  members: List<List<Int>>,  // By label.
}
  claim @members.size == @labels.size
  claim every item, label in @labels { 0 <= label < @members.size and @members[label].has(item) }
  claim every label, group in @members {
    every item in group { 0 <= item < @labels.size and @labels[item] == label }
  }

// Starts with each item in a group of its own.
pub fn Groups.new(size: Size) -> Groups {
  claim result.labels.size == size
  claim every item, label in result.labels { label == item }

  Groups {
    labels: List.filled_by(size, item => item),
    members: List.filled_by(size, item => [item]),
  }
}

pub spec fn Groups.keeps_together(self, earlier: Groups) -> Bool {
  @labels.size == earlier.labels.size and every i in 0..@labels.size {
    every j in 0..@labels.size {
      if earlier.labels[i] == earlier.labels[j] { @labels[i] == @labels[j] }
    }
  }
}

pub fn Groups.merge(edit self, a: Int, b: Int) {
  claim @labels.size == (old @labels).size
  claim @keeps_together(old self)
  claim @labels[a] == @labels[b]
  claim @labels[a] == (old @labels)[a] or @labels[a] == (old @labels)[b]
  claim every i, was in old @labels {
    @labels[i] == if was == (old @labels)[a] or was == (old @labels)[b] { @labels[a] } else { was }
  }

  var kept = @labels[a], dropped = @labels[b]
  if kept == dropped { return }

  // Moving the smaller group means that no item moves more than log n times.
  if @members[kept].size < @members[dropped].size { swap(edit kept, edit dropped) }
  moved = replace(edit @members[dropped], [])
  for item in moved { @labels[item] = kept }
  @members[kept].extend(moved)
}

test "merging joins whole groups, and leaves the others apart" {
  var groups = Groups(5)
  groups.merge(0, 1)
  groups.merge(3, 4)
  groups.merge(4, 1)
  expect groups.labels.map(label => label == groups.labels[0]) == [true, true, false, true, true]
}
