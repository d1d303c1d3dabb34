import ./helpers { after }

type Name = bob | cy

// A command from someone who isn't in town brings them there first.
type Action = leave(Name) | command(Name, Command) | wait(ms: u8)

// A lobby with a clock. Ann only listens, while the others act.
type Crowd { state: Lobby, elapsed: Duration = 0s }

fn Crowd.act(edit self, edit tx: Tx, action: Action) {
  now = after(@elapsed)
  match action {
    :leave(who) => if @state.outboxes.has(who.name) { @state.leave(edit tx, who.name) }
    :command(who, command) => {
      _ = @state.join(edit tx, who.name, now)
      @state.obey(edit tx, who.name, command, now)
      _ = @state.take_outbox(who.name)
    }
    :wait(ms) => {
      @elapsed += 1ms * Int(ms)
      @state.advance(edit tx, after(@elapsed))
    }
  }
}

test "whatever others keep doing, a listener is sent at most 300 lines and then five a second" (
  actions: List<Action>,
) {
  var crowd = Crowd { state: Lobby { game: Frozen.of(town.new(1)) } }, tx = Tx.for_test()
  expect crowd.state.join(edit tx, "ann", after(0s))
  _ = crowd.state.take_outbox("ann")
  for _ in 0..200 {
    for action in actions.first_items(4) { crowd.act(edit tx, action) }
  }

  expect crowd.state.take_outbox("ann").text.count("\n") <= 300 + 5 * crowd.elapsed.seconds()
}
