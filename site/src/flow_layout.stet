// Works out the chart of a song's life. Each week is a stack of its answers, and a ribbon joins two
// answers for the listeners who went from one to the other. Heights are fractions of a stack.
import ../../share/answers { Answer, Tally }
import ../../share/shifts { Shifts }

// From the top down, this is the path that a hit takes.
pub const stack_order: List<Answer> = [:unknown, :like, :tired, :dislike]

pub data Span { top: F64, bottom: F64 }

pub data Ribbon { from: Answer, to: Answer, count: Int, start: Span, end: Span }

// The part of a week's stack that one answer takes.
pub fn block(tally: Tally, answer: Answer) -> Span {
  slice(tally, above(tally, answer), tally.count(answer))
}

// A listener who missed either week has no ribbon, and leaves a gap at the foot of their block.
pub fn ribbons(earlier: Tally, later: Tally, shifts: Shifts) -> List<Ribbon> {
  var found = List<Ribbon>()
  for row, from in stack_order {
    for to in stack_order {
      count = shifts.from(from).count(to)
      if count == 0 { continue }
      left_before = above(shifts.from(from), to)
      arrived_before = stack_order[..row].sum(other => shifts.from(other).count(to))
      start = slice(earlier, above(earlier, from) + left_before, count)
      end = slice(later, above(later, to) + arrived_before, count)
      found.push(Ribbon { from, to, count, start, end })
    }
  }

  found
}

// How many listeners are stacked above those who gave this answer.
fn above(tally: Tally, answer: Answer) -> Int {
  place = stack_order.find(answer) else panic("the stack has every answer")
  stack_order[..place].sum(other => tally.count(other))
}

fn slice(tally: Tally, skipped: Int, count: Int) -> Span {
  whole = F64(max(tally.answered(), 1))
  Span { top: F64(skipped) / whole, bottom: F64(skipped + count) / whole }
}

test "ribbons leave and arrive side by side, scaled to each week's own turnout" {
  (earlier, later) = (Tally { unknown: 1, like: 3 }, Tally { unknown: 2, like: 4, tired: 2 })
  shifts = Shifts {
    from_unknown: Tally { like: 1 },
    from_like: Tally { like: 1, tired: 1 },
    from_tired: Tally {},
    from_dislike: Tally {},
  }

  expect block(later, :like) == Span { top: 0.25, bottom: 0.75 }
  expect ribbons(earlier, later, shifts).map(it => (it.to, it.start.top, it.end.top, it.end.bottom))
    == [(:like, 0.0, 0.25, 0.375), (:like, 0.25, 0.375, 0.5), (:tired, 0.5, 0.75, 0.875)]
}
