// What each screen shows: the picture, the threats, the status line, and how much of it is in
// sight.
import server/scenarios
import ./audience
import ./main { printout, with_game }

test "each screen has the play in progress, and the threats that its picture implies" {
  var your_threats = 0, rival_threats = 0, exposures = 0, last_scenes = 0
  for seed in 0..30 {
    RandomPlay { prompts, end } = random_play(seed, is_skilled: seed >= 20)
    for Player { session, screen, .. } in prompts {
      match session.state {
        :on_stage(play) => {
          expect audience.puppets(screen) == puppets_on(play.stage)
          expect audience.listed(screen, "You threaten") == audience.captures(screen, yours: true)
          expect audience.listed(screen, "Rival threatens")
            == audience.captures(screen, yours: false)
          your_threats += audience.captures(screen, yours: true).size
          rival_threats += audience.captures(screen, yours: false).size
        }
        :behind_curtain(interval) => {
          expect audience.puppets(screen) == puppets_on(interval.preview().stage)
          expect audience.listed(screen, "In your reach") == audience.in_reach(screen, yours: true)
          expect audience.listed(screen, "In the rival's reach")
            == audience.in_reach(screen, yours: false)
          exposures += audience.in_reach(screen, yours: false).size
        }
      }
    }

    expect audience.puppets(end.screen) == puppets_on(end.session.play().stage)
    if end.session.play().scene == 7 { last_scenes += 1 }
  }

  // Plays in which nothing was ever in danger would show nothing.
  expect your_threats >= 20 and rival_threats >= 20 and exposures >= 20 and last_scenes >= 1
}

test "the stage behind the curtain has your new heads and the rival's old ones" {
  var session = session_after(to_first_curtain + ["swap a1 c1"], each(0..5))
  shown = session.respond("stage")
  expect shown.has("1 | KING   | FOOL   | WOLF   | GRANNY | DEVIL  |")
  var expected = session.play()
  expected.raise_curtain([stage.Swap { a: 0, b: 2 }], [])
  expect shown.starts_with([Text("")] + view.picture(expected))
}

test "each spotlight that a screen names is the one that's judged as that scene ends" {
  var checked = Set<Int>()
  for seed in 0..20 {
    RandomPlay { prompts, end } = random_play(seed, is_skilled: true)
    curtains = end.session.record.filter(line => line.contains("Curtain."))
    for (scene, square) in prompts.flat_map(player => audience.spotlights(player.screen)) {
      curtain = curtains.get(scene - 1) else continue  // A rout ended the play before that.
      expect curtain.ends_with("the spotlight on {square}.")
      checked.add(scene)
    }
  }

  expect checked.size == 7
}

test "the curtain before scene 3 doesn't put the next scene's spotlight on b3" {
  var session = session_after(["wait", "ready", "wait", "wait", "wait"])
  shown = session.respond("stage").join("\n")
  expect shown.contains("It leads scene 3.") and shown.contains("* Spotlight: c3")
  expect not shown.contains("Next scene: b3")
}

test "the status line counts the scenes and moves, and says who leads the next scene" {
  (opener, statuses) = each(
    (
      Side.you,
      [
        "Scene 1 of 7, move 1 of 2.",
        "The rival has sealed its swaps. You lead scene 2.",
        "Scene 2 of 7, move 1 of 5.",
        "Scene 2 of 7, move 3 of 5.",
        "Scene 2 of 7, move 5 of 5.",
        "The rival has sealed its swaps. It leads scene 3.",
      ],
    ),
    (
      Side.rival,
      [
        "Scene 1 of 7, move 2 of 2.",
        "The rival has sealed its swaps. It leads scene 2.",
        "Scene 2 of 7, move 2 of 5.",
        "Scene 2 of 7, move 4 of 5.",
        "The rival has sealed its swaps. You lead scene 3.",
        "Scene 3 of 7, move 1 of 5.",
      ],
    ),
  )
  var session = Session.new(:easy, opener, 1)
  for status in statuses {
    play = session.play()
    expect session.respond("stage").has("{status} Applause: you 0, rival {play.applause(:rival)}.")
    _ = session.respond(if session.state is :on_stage(_) { "wait" } else { "ready" })
  }
}

test "the side that's said to lead a scene makes its first move" {
  RandomPlay { prompts, end } = random_play(each(0..6))
  statuses = prompts.flat_map(player => player.screen.filter(line => line.contains("sealed")))
  expect statuses.size >= 2
  for status in statuses {
    [.., leader, _, _, scene] =
      status.cut_text(". Applause").0.words().list() else panic("it has words")
    at = end.session.record.find("Scene {scene}") else panic("the curtain rose")
    expect end.session.record[at + 3].words().get(1)
      == if leader == "You" { "You:" } else { "Rival:" }
  }
}

const column_letters = "      a        b        c        d        e"

// What's left of a screen in a terminal this high, where you type on the last row.
fn left_in_view(screen: [Text], rows: Int) -> List<Text> {
  copy screen.flat_map(line => view.wrap(line)).last_items(rows - 1)
}

test "a terminal of 24 rows shows the column letters, just under the stage" with scenarios {
  with_game(() => {
    input = each("", "stage\n", "b1 b2\n", "b1 b2\nready\n", "b1 b2\nready\nnotes\nundo\nstage\n")
    shown =
      left_in_view(printout("--seed 2", input).conversation.lines().map(line => Text(line)), 24)
    expect shown.has(column_letters)
    expect shown.join("\n").contains("--+\n{column_letters}\nRival's box: ")
  })
}

test "at every prompt, 24 rows show the column letters, and 34 show the whole stage" {
  var tallest = 0
  for seed in 0..30 {
    _ = play_out(Player(seed, is_skilled: seed >= 20), (edit player) => {
      screen = player.screen
      expect left_in_view(screen, 24).has(column_letters)
      expect audience.puppets(left_in_view(screen, 34)) == audience.puppets(screen)
      tallest = max(tallest, left_in_view(screen, 34).size)

      // Changing many heads makes for the longest news.
      if player.session.state is :behind_curtain(_) {
        try_heads_on(edit player.session, edit player.rng)
      }

      player.take_turn()
    })
  }

  expect tallest >= 31
}
