import ./dispatch { Rule }
import ./scenes { run_scene }

// Why group 1 was passed by, each time that it was.
fn reasons(rule: Rule, scene: Str) -> List<Reason> {
  run_scene(rule, "floors 3;car 3;{scene}").events
    .flat_map(event => event.passed.filter(passed => passed.group == 1))
    .map(passed => passed.reason)
}

test "the reasons that don't depend on the rule" {
  rule = each(Rule.all)
  expect reasons(rule, "guests 1 at 0 to 3;guests 1 at 0 from 2 to 1") == [:other_way]
  expect reasons(rule, "party 3 at 0 to 3;guests 1 at 0 to 3") == [:full]
  expect reasons(rule, "party 2 at 0 to 3;guests 1 at 0 to 3 bags 1") == [:bags]
  expect reasons(rule, "party 2 at 0 to 3;party 2 at 0 to 3") == [:party]
  expect reasons(rule, "party 2 at 0 to 3;guests 1 at 0 to 3") == []
}

test "a guest can just miss a car" {
  expect reasons(each(Rule.all), "guests 1 at 0 to 3;guests 1 at 3.5 to 3") == [:just_missed]
}

test "a car with room leaves a guest who was given another car" {
  expect reasons(:by_destination, "car 3 floor 3;guests 1 at 0 to 2;guests 1 at 3 to 3")
    == [:not_their_car]
}
