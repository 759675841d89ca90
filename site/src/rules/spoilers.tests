import ./samples { on_a_line }

fn pairs(method: Method, election: Election) -> List<(Name, Name)> {
  find(method, election).map(spoiler => (spoiler.name, spoiler.winner_without))
}

test "two candidates who split a majority each spoil it for the other" {
  election = on_a_line([(10, 4), (60, 2), (80, 3)], [10, 50, 80])
  expect pairs(:plurality, election) == [(:ben, :cleo), (:cleo, :ben)]
  expect pairs(:runoff, election) == [(:ada, :ben)]
  expect pairs(:head_to_head, election) == []
}

test "having more votes than the winner's margin doesn't make a spoiler" {
  // Ben leads Cleo by one. Ada's two votes would only go to Ben.
  expect pairs(:plurality, on_a_line([(10, 2), (40, 4), (90, 3)], [10, 40, 90])) == []
}

expect pairs(:plurality, on_a_line([(10, 2)], [10])) == []
