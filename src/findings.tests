import ./site { Site }

test "a file that's dated in the future is listed apart until its date has passed" {
  var site = Site([])
  site.tree.write("./x", age: -48h)
  site.run_incremental()
  (_, found) = site.survey_and_assess()
  expect found.future.map(file => file.path) == ["./x"] and found.at_risk.is_empty()

  site.tree.now += 48h
  site.run_incremental()
  (_, later) = site.survey_and_assess()
  expect later == Findings { at_risk: [], future: [] }
}

test "a file that came to a listed path after the run is in doubt, with its usual cause" {
  var site = Site(["./a/x"])
  site.run_listed(each(:incremental, :extra), ["./b/x", "./y"])
  site.tree.move("./a/", "./b/")
  site.tree.write("./y", age: 900h)
  copied_in = site.tree.now
  (_, found) = site.survey_and_assess()
  expect found.at_risk.map(risk => (risk.holding, risk.evidence))
    == [(:unknown, :folder_moved("./a/", "./b/")), (:unknown, :arrived_old(copied_in))]
}
