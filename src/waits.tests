import ./examples { example_bench }

// `forget` picks one of the waits so far, which may have been forgotten already.
type Step = begin | stabilize | interrupt | forget(u8)

test "each wait keeps its first ending until it's forgotten, and then leaves nothing" (
  steps: List<Step>,
) {
  stable = WaitProgress.stable(TestSet.new(example_bench()))
  var waits = Waits.new(), model = List<(WaitId, WaitProgress?)>()
  for step in steps {
    match step {
      :begin => model.push((waits.begin(), :under_way))
      :stabilize | :interrupt => {
        ending: WaitProgress = if step is :stabilize { stable } else { :interrupted }
        waits.end_all(ending)
        for edit wait in model {
          if wait.1 == :under_way { wait.1 = ending }
        }
      }
      :forget(choice) => {
        if model.is_empty() { continue }
        edit wait = model[choice % model.size]
        waits.forget(wait.0)
        wait.1 = none
      }
    }

    expect model.all(((id, progress)) => waits.progress(id) == progress)
    expect waits.any_under_way() == model.any(((_, progress)) => progress == :under_way)
  }

  for (id, _) in model { waits.forget(id) }
  expect waits.rounds.is_empty()
}
