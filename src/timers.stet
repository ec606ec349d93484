// A deadline for each row of a table. Seeing that none has passed takes one comparison, and
// changing one takes time in proportion to the logarithm of the number of rows.

must not panic

import ./order { is_rising }

// The deadline of a timer that isn't running. No time is later.
pub const no_deadline = u64.max_value()

// A tournament tree, with its root at 1. The second half of `nodes` has the rows' deadlines, and
// each node before those has the earlier of its two children's.
pub type Timers { pub readonly row_count: Size, nodes: List<u64> }
  claim @nodes.size == 2 * @row_count
  claim every node in 1..@row_count { @nodes[node] == min(@nodes[2 * node], @nodes[2 * node + 1]) }

pub spec fn Timers.deadlines(self) -> [u64] { @nodes[@row_count..] }

pub fn Timers.new(row_count: Size) -> Timers {
  claim result.row_count == row_count
    and every deadline in result.deadlines() { deadline == no_deadline }

  Timers { row_count, nodes: List.filled(2 * row_count, no_deadline) }
}

pub fn Timers.set(edit self, row: Size, deadline: u64) {
  proved require row < @row_count
  claim @row_count == old @row_count
  claim @deadlines() == (old self).deadlines().with_item_at(row, deadline)

  var node = @row_count + row
  @nodes[node] = deadline
  while node > 1 {
    invariant every other in 1..@row_count {
      other == node / 2 or @nodes[other] == min(@nodes[2 * other], @nodes[2 * other + 1])
    }

    node /= 2
    @nodes[node] = min(@nodes[2 * node], @nodes[2 * node + 1])
  }
}

// Returns a row whose deadline is before `now`, if there is one.
fn Timers.any_passed(self, now: u64) -> Size? {
  claim if result is some(row) { row < @row_count and @deadlines()[row] < now }
  claim if result is none {
    every deadline in @deadlines() { deadline >= now }
  }

  // No deadline is before the root's.
  prove every node in 1..@nodes.size { @nodes[1] <= @nodes[node] }

  if @row_count == 0 or @nodes[1] >= now { return none }
  var node = 1
  while node < @row_count {
    invariant 1 <= node < @nodes.size and @nodes[node] < now

    node = if @nodes[2 * node] < now { 2 * node } else { 2 * node + 1 }
  }

  node - @row_count
}

// Stops the timers whose deadlines are before `now`, and returns their rows in order.
pub fn Timers.take_passed(edit self, now: u64) -> List<Size> {
  claim @row_count == old @row_count
  claim every row in result { row < @row_count }
  claim every row, deadline in (old self).deadlines() {
    result.has(row) == (deadline < now)
      and @deadlines()[row] == if deadline < now { no_deadline } else { deadline }
  }

  claim is_rising(result)

  var rows = List<Size>()
  while @any_passed(now) is some(row) {
    decreases @deadlines().count(deadline => deadline < now)
    invariant every i in 0..rows.size {
      every j in 0..i { rows[j] != rows[i] }
    }

    invariant every at, was in (old self).deadlines() {
      if rows.has(at) {
        was < now and @deadlines()[at] == no_deadline
      } else {
        @deadlines()[at] == was
      }
    }

    @set(row, no_deadline)
    rows.push(row)
  }

  rows.sort()
  rows
}
