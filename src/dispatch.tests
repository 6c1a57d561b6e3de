import ./scenes { run_scene, story }

test "a sweeping car collects those going its way, and only turns when nobody is ahead" {
  scene = "floors 5;car 4;guests 1 at 0 to 4;guests 1 at 1 from 2 to 1;guests 1 at 2 from 3 to 4;guests 1 at 3 from 5 to 1"
  expect story(run_scene(:keep_sweeping, scene), 0)
    == "open +0 close 2 3 open +2 close 4 open -0 -2 close 5 open +3 close 4 3 2 open +1 close 1 open -3 -1 close"
}

test "every sweeping car answers a call" {
  run = run_scene(:keep_sweeping, "floors 4;car 4 floor 2;car 4 floor 4;guests 1 at 0 to 2")
  expect story(run, 0) == "1 open +0 close 2 open -0 close"
  expect story(run, 1) == "3 2"
}
