import ../rules/samples { on_a_line }
import ../rules/spoilers

test "a recount that's settled by the alphabet says so" {
  election = on_a_line([(10, 3), (90, 4), (30, 1)], [10, 90, 30])
  report = found(:plurality, election, spoilers.find(:plurality, election)[0])
  expect report.starts_with("Cleo is a spoiler.")
  expect report.contains(
    "to Ben’s 4. In that recount, Ada and Ben tie for first, with 4 votes each."
  )
}
