import ./helpers { act, at, stage_of, wait_until }
import ./play { play_after }
import ./stage { Step, Swap }

fn lines_of(before: Play, move: Move) -> List<Text> {
  move_lines(before, move, play_after(before, move))
}

test "a step, a wait and the curtain" {
  var play = Play.new(Stage.opening(), :you)
  expect lines_of(play, :step(Step { body: 2, to: at("c3") })) == ["  1. You:   KING slides c1-c3"]
  act(edit play, "c1c3")
  expect lines_of(play, :wait)
    == ["  2. Rival: wait", "     Curtain. You hold the spotlight on c3."]
}

test "a capture that ends the play" {
  stage = stage_of(
    "wolf@box fool@box king@c1 granny@d1 devil@e1",
    "wolf@a5 fool@b5 devil@c5 granny@d5 king@e5",
  )
  expect lines_of(Play.new(stage, :rival), :step(Step { body: 7, to: at("c1") })) == [
    "  1. Rival: devil slides c5xc1 and captures the KING",
    "The rival wins: you have lost three puppets. Applause: you 0, rival 6.",
  ]
}

test "a draw" {
  var play = Play.new(Stage.opening(), :you)
  wait_until(edit play, 31)
  expect lines_of(play, :wait) == [
    " 32. Rival: wait",
    "     Curtain. Nobody holds the spotlight on d3.",
    "It's a draw. Applause: you 0, rival 0.",
  ]
}

test "a new scene shows only the faces that changed" {
  var play = Play.new(Stage.opening(), :you)
  wait_until(edit play, 2)
  play.raise_curtain([Swap { a: 0, b: 2 }], [Swap { a: 5, b: 6 }, Swap { a: 6, b: 5 }])
  expect scene_lines(Stage.opening(), play) == [
    "Scene 2",
    "     Your heads:    a1 WOLF to KING, c1 KING to WOLF",
    "     Rival's heads: no change",
  ]
}

test "a win on applause goes to the side that earned it" {
  (side, move, verdict) = each(
    (Side.you, "c1c3", "You win on applause. Applause: you 3, rival 0."),
    (Side.rival, "c5c3", "The rival wins on applause. Applause: you 0, rival 3."),
  )
  var play = Play.new(Stage.opening(), side)
  act(edit play, move)
  wait_until(edit play, 31)
  expect lines_of(play, :wait)[2] == verdict
}

test "your third capture wins" {
  stage = stage_of(
    "wolf@a1 fool@b1 king@c1 granny@d1 devil@e1",
    "king@box fool@box wolf@c5 granny@d5 devil@e5",
  )
  expect lines_of(Play.new(stage, :you), :step(Step { body: 2, to: at("c5") }))[1]
    == "You win: the rival has lost three puppets. Applause: you 6, rival 0."
}

test "the curtain's line names the rival when it holds the spotlight" {
  var play = Play.new(Stage.opening(), :rival)
  act(edit play, "c5c3")
  expect lines_of(play, :wait)[1] == "     Curtain. The rival holds the spotlight on c3."
}

test "a new scene shows the rival's changes on the rival's line" {
  var play = Play.new(Stage.opening(), :you)
  wait_until(edit play, 2)
  play.raise_curtain([], [Swap { a: 5, b: 7 }])
  expect scene_lines(Stage.opening(), play)[1..]
    == ["     Your heads:    no change", "     Rival's heads: a5 wolf to king, c5 king to wolf"]
}
