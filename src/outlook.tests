import ./helpers { at, random_stage, stage_of, your_turn }
import ./stage { Stage, Step }

fn step_to(body: Int, square: Str) -> Move { :step(Step { body, to: at(square) }) }

// Every result, from the worst to the best.
const results: List<Outlook> =
  [Outlook.loss, Outlook.draw] + List.filled_by(31, at => Outlook.lead(at - 15)) + [Outlook.win]

// The place in `results` of the best that you can be sure of, by trying every line of play.
fn plain_minimax(play: Play) -> Int {
  places = play.moves().map(move => plain_minimax(play_after(play, move)))
  place = match play.phase() {
    :turn(:you) => places.max()
    :turn(:rival) => places.min()
    :curtain => results.find(:lead(play.applause(:you) - play.applause(:rival)))
    :over(:rout(:you) | :more_applause(:you)) => results.find(:win)
    :over(:rout(:rival) | :more_applause(:rival)) => results.find(:loss)
    :over(:draw) => results.find(:draw)
  }

  place else panic("there's a move or a result")
}

// The outlooks of all your moves, each checked against plain minimax.
fn checked_outlooks(play: Play) -> List<Outlook> {
  play.moves().map(move => {
    outlook = outlook_of(play, move)
    expect outlook == results[plain_minimax(play_after(play, move))]
    outlook
  })
}

test "in the last three moves of every scene, each outlook is plain minimax's" {
  var seen = Set<Outlook>()
  for seed in 0..128 {
    stage = random_stage(seed)
    if Play.new(stage, :you).phase() is :over(_) { continue }
    play = your_turn(stage, seed % 32)
    if play.moves_left_in_scene() <= 3 { seen.extend(checked_outlooks(play)) }
  }

  expect seen.has_all(Set.of([Outlook.win, :draw, :loss, :lead(-2), :lead(0), :lead(2)]))
}

test "from the start of a scene, each outlook is plain minimax's" {
  // Three puppets a side keep plain minimax quick, and any capture wins.
  stage = stage_of(
    "wolf@a1 fool@e1 king@box granny@box devil@b2",
    "granny@a5 wolf@e5 fool@box devil@box king@d4",
  )
  expect Set.of(checked_outlooks(your_turn(stage, each(2, 3, 12, 13, 27, 28)))).size >= 2
}

test "this scene's spotlight counts, and the next one's doesn't" {
  play = your_turn(Stage.opening(), 11)
  expect outlook_of(play, step_to(2, "c3")) == :lead(1)
  expect outlook_of(play, step_to(0, "b3")) == :lead(0)
}

test "a capture that only the next scene would allow doesn't count" {
  stage = stage_of(
    "wolf@box fool@box king@c1 granny@d1 devil@e1",
    "wolf@a5 fool@b5 devil@c5 granny@d5 king@e5",
  )
  expect outlook_of(your_turn(stage, 5), :wait) == :loss
  expect outlook_of(your_turn(stage, 6), :wait) == :lead(-4)
}

test "a win is a win, however soon it comes" {
  // Your slider can take the wolf now, and several quiet moves win later in the scene.
  stage = stage_of(
    "wolf@a1 fool@e1 king@a3 granny@b4 devil@e2",
    "fool@box wolf@a5 king@box devil@b5 granny@e5",
  )
  play = your_turn(stage, 2)
  expect outlook_of(play, step_to(2, "a5")) == :win
  expect play.moves().count(move => outlook_of(play, move) == :win) > 2
}
