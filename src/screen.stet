// Lays out the screen, and words the status line and the prompts. view.stet draws the stage itself.
part of session

// The news goes below the picture, where a short terminal still shows it.
pub fn Session.screen(self, news: [Text]) -> List<Text> {
  (play, dangers) = match @state {
    :on_stage(play) => (play, view.threats(play.stage))
    :behind_curtain(interval) => (interval.preview(), view.exposure(interval.preview().stage))
  }

  var lines: List<Text> = [""]
  lines += view.picture(play)
  if not news.is_empty() { lines += [""] + news }
  if not @is_over() { lines += ["", @status()] + dangers + [@prompt()] }
  lines
}

fn Session.status(self) -> Text {
  match @state {
    :on_stage(play) => {
      length = scene_length(play.scene)
      move = length - play.moves_left_in_scene() + 1
      "Scene {play.scene} of {scene_count}, move {move} of {length}. {view.score(play)}"
    }
    :behind_curtain(interval) => {
      play = interval.play
      leader = if play.mover() == :you { "You lead" } else { "It leads" }
      "The rival has sealed its swaps. {leader} scene {play.scene + 1}. {view.score(play)}"
    }
  }
}

fn Session.prompt(self) -> Text {
  match @state {
    :on_stage(_) => "Your move? (FROM TO, wait, moves, help)"
    :behind_curtain(_) => "Your swaps? (swap SQUARE SQUARE, swap SQUARE HEAD, reset, ready)"
  }
}

// `Session.obey` claims this of every command that it accepts. Whenever the stage may have changed,
// or you ask for it, you're shown it as it is now.
spec fn keeps_rules_of_screen(was: Session, command: Command, reply: [Text], now: Session) -> Bool {
  match command {
    :step(_, _) | :wait | :ready | :show(:stage) => was.record.size <= now.record.size
      and reply == now.screen(news: now.record[was.record.size..])
    :undo => if was.history.last() is some(latest) {
      reply == now.screen(news: [record.take_back_line(latest.turn.play, latest.turn.move)])
    }
    else => true
  }
}

// The picture and the threats are of the play in progress, or of its preview behind the curtain.
// These claims aren't on `screen` itself, where they would hide its code from the proofs of
// secrecy.
pub proof fn screen_shows_the_play(session: Session, news: [Text]) {
  claim match session.state {
    :on_stage(play) => shows(session.screen(news), view.picture(play))
    :behind_curtain(interval) => shows(session.screen(news), view.picture(interval.preview()))
  }

  claim session.is_over() or match session.state {
    :on_stage(play) => warns_of(session.screen(news), view.threats(play.stage))
    :behind_curtain(interval) =>
      warns_of(session.screen(news), view.exposure(interval.preview().stage))
  }
}

// The picture comes first, after a blank line.
spec fn shows(screen: [Text], picture: [Text]) -> Bool {
  picture.size < screen.size and screen[1..picture.size + 1] == picture
}

// The dangers come last, before the prompt.
spec fn warns_of(screen: [Text], dangers: [Text]) -> Bool {
  dangers.size < screen.size and screen[screen.size - 1 - dangers.size..screen.size - 1] == dangers
}
