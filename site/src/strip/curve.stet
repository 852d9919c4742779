// The outline of a running count. Its x is a day's number, and its y is the count, made negative
// since an SVG's y runs downward.
import ../rules/days { Span }
import ../rules/meter { Range }

const most_steps = 1000

pub data Step { span: Span, count: Range }

pub spec fn Step.covers(self, day: Int, count: Range) -> Bool {
  @span.has(day) and @count.lowest >= count.lowest and @count.highest >= count.highest
}

// Where several days have to share a step, it takes their peak, so that no excess is drawn away.
pub fn steps(span: Span, count_on: fn(Int) -> Range) -> List<Step> {
  claim every day in span.first..=span.last { result.any(step => step.covers(day, count_on(day))) }

  stride = max(span.size().ceil_div(most_steps), 1)
  var found = List<Step>()
  for day in span.first..span.last + 1 {
    invariant every done in span.first..day { found.any(step => step.covers(done, count_on(done))) }
    invariant found.all(step => step.span.first <= step.span.last < day)

    count = count_on(day)
    if found.is_empty() or day % stride == 0 {
      found.push(Step { span: Span { first: day, last: day }, count })
    } else {
      edit step = found[found.size - 1]
      step.span.last = day
      step.count = step.count.raised_to(count)
    }
  }

  found
}

// The path round whatever is above `floor`.
pub fn area_above(floor: Int, all_steps: [Step], height_of: fn(Range) -> Int) -> Text {
  first = all_steps.first() else return ""
  var path = "M{first.span.first} {-floor}", height = floor
  for step in all_steps {
    next = max(height_of(step.count), floor)
    if next != height { path.add("H{step.span.first}V{-next}") }
    height = next
  }

  "{path}H{all_steps[all_steps.size - 1].span.last + 1}V{-floor}Z"
}

test "a peak of one day is kept when years are in view" {
  found =
    steps(Span { first: 0, last: 9999 }, day => Range { lowest: 0, highest: Int(day == 5003) })
  expect area_above(0, found, it => it.highest) == "M0 0H5000V-1H5010V0H10000V0Z"
}
