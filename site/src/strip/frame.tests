import ../rules/helpers { on, span }

fn labels(first: Str, last: Str) -> List<Text> {
  Frame.showing(span(first, last)).ticks().map(it => it.label)
}

test "the axis marks years, months or days" {
  expect labels("2010-06-01", "2024-06-01")
    == ["2012", "2014", "2016", "2018", "2020", "2022", "2024"]
  expect labels("2023-10-15", "2024-03-15") == ["Nov", "Dec", "2024", "Feb", "Mar"]
  expect labels("2024-02-10", "2024-03-10") == ["15 Feb", "22 Feb", "Mar", "8 Mar"]
}

test "a day takes its share of the width" {
  frame = Frame.showing(span("2024-01-01", "2024-01-20"))
  expect frame.percent(on("2024-01-06")) == 25.0 and frame.middle(on("2024-01-06")) == 27.5
  expect frame.span() == span("2024-01-01", "2024-01-20")
}

test "zooming keeps the day under the pointer where it is" {
  zoomed =
    Frame { start: 100.0, length: 400.0 }.follow(0.25, 0.0, 2.0, Span { first: 0, last: 999 })
  expect zoomed == Frame { start: 150.0, length: 200.0 }
}

test "no gesture takes the frame off the calendar" (gestures: List<(u8, i8, u8)>) {
  calendar = Span { first: 0, last: 999 }
  var frame = Frame.showing(calendar)
  for (anchor, shift, scale) in gestures {
    frame = frame.follow(F64(anchor) / 255.0, F64(shift) / 20.0, F64(scale) / 50.0, calendar)
    expect frame.span().overlap(calendar) == frame.span() and frame.span().size() >= 14
  }
}
