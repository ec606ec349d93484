test "deadlines that have passed are taken once, in the rows' order" {
  var timers = Timers.new(3)
  timers.set(0, 20)
  timers.set(2, 10)
  expect timers.take_passed(10).is_empty()
  expect timers.take_passed(21) == [0, 2]
  expect timers.take_passed(u64.max_value()).is_empty()
}

type RowCount = Int where 0 <= it <= 20
type Step = set(u8, u8) | take_passed(u8)

test "timers agree with a plain list of deadlines" (row_count: RowCount, steps: [Step]) {
  var timers = Timers.new(row_count), deadlines = List.filled(row_count, no_deadline)
  for step in steps {
    match step {
      :set(pick, deadline) => if row_count > 0 {
        timers.set(pick % row_count, deadline)
        deadlines[pick % row_count] = deadline
      }
      :take_passed(now) => {
        var passed = List<Size>()
        for row in 0..row_count {
          if deadlines[row] >= now { continue }
          passed.push(row)
          deadlines[row] = no_deadline
        }

        expect timers.take_passed(now) == passed
      }
    }
  }
}
