// Catches refusals, and checks that each leaves the library as it was.
import patchwork { Edit, Library, Problem, Refusal }

pub fn refusal_of(edit library: Library, edits: [Edit]) -> Refusal? {
  before = library.definitions()
  _ = library.apply(edits) catch refusal {
    expect library.definitions() == before
    return refusal
  }

  none
}

// Why the last of these edits is refused. The others have to be valid.
pub fn problem_as_edits(take library: Library, edits: [Edit]) -> Problem? {
  refusal = try refusal_of(edit library, edits)
  expect refusal.position == edits.size - 1
  refusal.problem
}

// Why the call that has this edit's name is refused.
pub fn problem_as_call(take library: Library, step: Edit) -> Problem? {
  before = library.definitions()
  call(edit library, step) catch problem {
    expect library.definitions() == before
    return problem
  }

  none
}

// Why a change is refused, which has to be the same for the call and for the edit.
pub fn problem_both_ways(library: Library, step: Edit) -> Problem? {
  problem = problem_as_call(library, step)
  expect problem_as_edits(library, [step]) == problem
  problem
}

fn call(edit library: Library, step: Edit) fails Problem {
  match step {
    :add(batch) => library.add(batch)
    :replace(batch) => library.replace(batch)
    :wrap(parent, selection, definition, instance) =>
      library.wrap(parent, selection.map(box => box[..]), definition, instance)
    :flatten(parent, instance) => { library.flatten(parent, instance) }
    else => panic("no test makes another edit as a call")
  }
}
