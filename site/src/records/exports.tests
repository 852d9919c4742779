import ../rules/crossings { Crossing }

test "a backup that opens has a new id for the next crossing" (last_id: Int, ids: List<Int>) {
  crossings = ids.map(id => Crossing { id, day: 0, entered: "IT" })
  var opened = read_backup(write_backup(Dossier { crossings, last_id })) else return
  opened.apply(:put_crossing(Crossing { id: unsaved, day: 1, left: "IT" }))
  expect opened.crossings[..ids.size] == crossings and opened.crossings[ids.size].id > unsaved
}
