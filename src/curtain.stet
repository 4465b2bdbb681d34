// The commands behind the curtain: `swap`, `reset` and `ready`. interval.stet holds the swaps.
part of session

fn Session.swap(edit self, first: HeadName, second: HeadName) -> List<Text> {
  var interval = @interval()
  interval.swap(referee.check_swap(interval.preview().stage, first, second))
  @rehearse(interval)
}

fn Session.reset(edit self) -> List<Text> {
  var interval = @interval()
  interval.reset()
  @rehearse(interval)
}

fn Session.raise_curtain(edit self) -> List<Text> {
  interval = @interval()
  known = @record.size
  next = interval.finish()
  @record += record.scene_lines(interval.play.stage, next)
  @state = give_rival_its_turn(next, @level, edit @rng, edit @record)
  @screen(news: @record[known..])
}

fn Session.interval(self) -> Interval {
  :behind_curtain(interval) = @state else fail Refusal { message: "The curtain isn't down." }
  interval
}

// Keeps your swaps so far, and lists the heads that they give you.
fn Session.rehearse(edit self, take interval: Interval) -> List<Text> {
  proved require @state is :behind_curtain(current) and interval.has_same_seal(current)

  heads = view.your_heads(interval.preview().stage)
  @state = :behind_curtain(interval)
  [heads, @prompt()]
}

// `Session.obey` claims this of every command, with the session as it was and as it is now.
spec fn keeps_rules_of_curtain(
  was: Session,
  command: Command,
  is_accepted: Bool,
  now: Session,
) -> Bool {
  :behind_curtain(interval) = was.state else return true
  rises_only_when_ready(command, now.state) and match command {
    :swap(first, second) => swaps_as_asked(interval, first, second, is_accepted, now.state)
    :reset => has_no_swaps(interval, now.state)
    :ready => begins_next_scene(interval, was.record, now)
    else => true
  }
}

// Only you can raise the curtain. `undo` doesn't raise it, but goes back to before it fell.
spec fn rises_only_when_ready(command: Command, state: State) -> Bool {
  command is :undo or (state is :on_stage(_)) == (command is :ready)
}

// A swap is accepted exactly when the referee allows it, and it allows any two of your puppets. It
// exchanges just the two heads that you name, and you wear at least one of them.
spec fn swaps_as_asked(
  was: Interval,
  first: HeadName,
  second: HeadName,
  is_accepted: Bool,
  state: State,
) -> Bool {
  seen = was.preview().stage
  is_accepted == (referee.check_swap(seen, first, second) returns _)
    and if is_accepted {
      state is :behind_curtain(now) and any swap: Swap {
        referee.is_named(seen, swap.a, first)
          and referee.is_named(seen, swap.b, second)
          and referee.involves_your_puppet(seen, swap)
          and is_exchange(seen, now.preview().stage, swap)
      }
    }
}

// A reset takes back every swap.
spec fn has_no_swaps(was: Interval, state: State) -> Bool {
  state is :behind_curtain(now) and now.preview().stage.heads == was.play.stage.heads
}

// Both sides' swaps are made and recorded, and then the rival moves if it leads the scene.
spec fn begins_next_scene(was: Interval, known: [Text], now: Session) -> Bool {
  next = was.finish()
  lines = known + record.scene_lines(was.play.stage, next)
  follows_rivals_turn(next, now.level, lines, now.state, now.record)
}
