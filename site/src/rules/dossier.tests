import ./helpers { document, on, on_italy, stamps }

test "an edit keeps its place, and an id is never used twice" {
  var dossier = Dossier {}
  for day in 1..=3 {
    dossier.apply(:put_crossing(Crossing { id: unsaved, day, entered: "IT" }))
  }

  dossier.apply(:put_crossing(Crossing { id: 1, day: 9, left: "IT" }))
  dossier.apply(:remove(3))
  dossier.apply(:put_trip(Trip { id: unsaved, country: "AR", first: 20, last: 30 }))
  expect dossier.crossings.map(it => (it.id, Int(it.day))) == [(1, 9), (2, 2)]
  expect dossier.trips[0].id == 4
}

test "today is never before the latest stamp" {
  dossier = Dossier { crossings: [Crossing { id: 1, day: 100, entered: "IT" }] }
  expect dossier.today(99) == 100 and dossier.today(101) == 101
}

test "a dossier reads back as it was saved" (dossier: Dossier) {
  expect json.decode<Dossier>(json.encode(dossier)) == dossier
}

fn calendar_of(lines: [Str], limit: Limit, counted: [Document] = []) -> Span {
  Dossier { crossings: stamps(lines), limits: [limit] }.calendar(on("2027-03-01"), counted)
}

test "the calendar goes back to the year before only if a first exit may have filled it" {
  yearly = on_italy(:present(:calendar_year), 182)
  expect calendar_of(["2020-03-01 IT>AR"], yearly).first == on("2019-12-31")
  expect calendar_of(["2020-03-01 AR>IT", "2020-04-01 IT>"], yearly).first == on("2020-01-30")
  expect calendar_of(["2020-03-01 IT>AR"], Limit { ..yearly, since: on("2020-02-01") }).first
    == on("2020-01-30")
}

test "a document takes the calendar as far back as an exit on its first day would" {
  limit = on_italy(each(:present(:calendar_year), :absent(:calendar_year)), 182)
  expect calendar_of(["2020-03-01 IT>AR"], limit, [document("IT", "2018-05-01", "2019-02-01")])
    == calendar_of(["2018-05-01 IT>AR"], limit)
  expect calendar_of(["2020-03-01 IT>AR"], limit, [document("AR", "2021-05-01")])
    == calendar_of(["2020-03-01 IT>AR"], limit)
}
