import ./helpers { wait_until }
import ./stage { Stage }

fn first_interval(seed: Int) -> Interval {
  var play = Play.new(Stage.opening(), :you), rng = random.new(seed)
  wait_until(edit play, 2)
  Interval.begin(play, :normal, edit rng)
}

test "the rival's swaps show only when the curtain rises" {
  interval = first_interval(1)
  expect interval.preview().stage == Stage.opening()
  expect interval.finish().stage.heads[5..] != Stage.opening().heads[5..]
}

test "your swaps show at once, and can be taken back" {
  var interval = first_interval(1)
  interval.swap(Swap { a: 0, b: 2 })
  expect interval.preview().stage.heads[0].face == :king
  expect interval.finish().stage.heads[0].face == :king
  interval.reset()
  expect interval.finish() == first_interval(1).finish()
}
