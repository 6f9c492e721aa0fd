// Cuts a line of positions into groups, so that each position is in exactly one.

// The positions from `start` up to, but not including, `end`.
pub data Span { start: Size, end: Size } where start <= end

pub fn Span.size(self) -> Size { @end - @start }

pub fn Span.has(self, position: Int) -> Bool { @start <= position < @end }

// Each group runs from one cut to the next.
pub type Partition { pub readonly cuts: List<Size> }
  claim @cuts.size >= 2 and @cuts[0] == 0
  claim every later in 0..@cuts.size {
    every earlier in 0..later { @cuts[earlier] < @cuts[later] }
  }

// Makes a group of each run of equal keys.
pub fn Partition.of_runs<K: Equal>(keys: [K]) -> Partition {
  require keys.size > 0
  claim result.size() == keys.size

  // A group's keys are all the same, and differ from the key before it.
  claim every group in 0..result.group_count() {
    every position in result.cuts[group]..result.cuts[group + 1] {
      keys[position] == keys[result.cuts[group]]
    }
  }

  claim every group in 1..result.group_count() {
    keys[result.cuts[group]] != keys[result.cuts[group] - 1]
  }

  var cuts: List<Size> = [0]
  for position in 1..keys.size {
    if keys[position] != keys[position - 1] { cuts.push(position) }
  }

  cuts.push(keys.size)
  Partition { cuts }
}

// Returns the number of positions.
pub fn Partition.size(self) -> Size { @cuts[@cuts.size - 1] }

pub fn Partition.group_count(self) -> Size { @cuts.size - 1 }

pub fn Partition.span(self, group: Size) -> Span {
  require group < @group_count()

  Span { start: @cuts[group], end: @cuts[group + 1] }
}

pub fn Partition.group_at(self, position: Size) -> Size {
  require position < @size()

  // The position is in this group, and in no other.
  claim result < @group_count()
  claim every group in 0..@group_count() { @span(group).has(position) == (group == result) }

  @cuts.partition_point(cut => cut <= position) - 1
}

test "each run of equal keys is a group" {
  runs = Partition.of_runs([7, 7, 3, 7])
  expect runs.cuts == [0, 2, 3, 4]
  expect [0, 1, 2, 3].map(position => runs.group_at(position)) == [0, 0, 1, 2]
}
