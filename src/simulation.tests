import ./description
import ./scenes { run_scene, story }

test "each step takes the time that the manager gave it" {
  hotel = description.parse("""
    floors 2
    car 9
    times travel 7 open 2 hold 5 close 3 guest 1 bag 0.5
    party 2 at 10 to 2 bags 4
    """)
  events = run(hotel, hotel.guest_list().groups, each(Rule.all)).events
  expect events.map(event => (event.start.seconds(), event.end.seconds()))
    == [(10, 12), (12, 16), (21, 24), (24, 31), (31, 33), (33, 37), (42, 45)]
}

test "a guest who comes while the doors are held steps in, but not once they're closing" {
  expect story(run_scene(:keep_sweeping, "floors 2;car 4;guests 1 at 0 to 2;guests 1 at 3 to 2"), 0)
    == "open +0 +1 close 2 open -0 -1 close"
  expect story(
    run_scene(:keep_sweeping, "floors 2;car 4;guests 1 at 0 to 2;guests 1 at 3.1 to 2"),
    0,
  ) == "open +0 close 2 open -0 close 1 open +1 close 2 open -1 close"
}

test "a party waits for the only car that holds it" {
  outcome = run_scene(each(Rule.all), "floors 3;car 2;car 3 floor 3;party 3 at 0 to 2")
  expect story(outcome, 0) == ""
  expect story(outcome, 1) == "2 1 open +0 close 2 open -0 close"
}

test "nothing moves in an empty hotel" {
  expect run_scene(each(Rule.all), "floors 2;car 1").events.is_empty()
}

test "a guest who comes as a porter calls is first, and the porter's bags take room" {
  scene = "floors 2;car 3;porters 1 trolley 2 load 10 drop 1;guests 1 at 0 to 2 checked 2;guests 1 at 20 to 2"
  expect story(run_scene(each(Rule.all), scene), 0).contains(
    "1 open +1 close 2 open -1 close 1 open +2 close 2 open -2 close open +3 close 1 open -3 close"
  )
}

test "a porter who steps out in no time is free for the bags that come at that moment" {
  hotel = description.parse("""
    floors 2
    car 9
    times travel 1 open 0 hold 0 close 0 guest 0 bag 0
    porters 2 load 5 drop 1
    guests 1 at 0 to 2 checked 1
    guests 1 at 9 to 2 checked 1
    """)
  porters = run(hotel, hotel.guest_list().groups, each(Rule.all)).porters
  expect porters.map(porter => porter.loadings.map(loading => loading.at)) == [[0s, 9s]]
}
