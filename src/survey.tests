const sample = """
  // A day at the spring
  heard 7 well
  steps 9
  speed 2

  start 0 1
  receiver spring 3 0 1.5
  receiver well 1 1 2
  heard 3 well
  heard 3 spring
  heard 7 well
  map
  .#..
  ....
  """

test "spans can overlap, and each is for its own receiver" {
  lines = "down spring 5 5\ndown well 1 1\ndown spring 4 8\nmute 5 6\nmute 4 5\nmap"
  survey = parse(sample.replace("map", lines))
  steps = List.filled_by(11, step => step)
  expect steps.filter(step => survey.is_down(0, step)) == [4, 5, 6, 7, 8]
  expect steps.filter(step => survey.is_down(1, step)) == [1]
  expect steps.filter(step => survey.is_mute(step)) == [4, 5, 6]
  expect [1, 2, 4].map(step => survey.down_at(step)) == [[1], [], [0]]
}

test "the next detection is at a later step" {
  survey = parse(sample)
  expect [0, 2, 3, 6, 7].map(step => survey.next_heard_after(step)) == [3, 3, 7, 7, none]
}

test "a receiver's silences are the runs of steps between its detections" {
  survey = parse(sample.replace("heard 3 spring", "heard 1 spring\nheard 2 spring\nheard 9 spring"))
  expect survey.silences().map(run => (run.receiver, run.first, run.last)).sorted()
    == [(0, 3, 8), (1, 1, 2), (1, 4, 6), (1, 8, 9)]
}
