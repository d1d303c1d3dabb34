// Plays commands and the passing of time on the town, and says who is to be told what.
import ./commands { Fold, GameCommand, Target }
import ./creases
import ./grid { Spot }
import ./help
import ./outboxes { Message }
import ./outlook { Outlook }
import ./post
import ./promises
import ./routes
import ./town { Town }
import ./turns
import ./views
import ./words

pub fn join(edit game: Town, name: Str, now: MonotonicTime) -> List<Message> {
  proved require game.folds.is_up_to_date(now)

  // A newcomer disturbs nothing, so an arrival keeps the promises of the tick that comes before it.
  claim game.folds == (old game).folds and town.all_stay_put(old game, game)
  claim game.turns == (old game).turns
  claim if (old game).has_nothing_due() { game.has_nothing_due() }

  game.join(name, now)
  [:reply(name, "Welcome, {name}.\n{views.layer(game, name, now)}\n{help.introduction}")]
}

pub fn leave(edit game: Town, name: Str, now: MonotonicTime) -> List<Message> {
  claim promises.is_fair_departure(old game, game, name, now)

  game.leave(name)
  begin_turn(edit game, now)
}

// Makes everything happen that's due by `now`.
pub fn advance(edit game: Town, now: MonotonicTime) -> List<Message> {
  claim promises.is_fair_tick(old game, game, now)

  // Nobody keeps the turn: if theirs has run out while a fold could be called, they lose their
  // place.
  claim every name in game.turns.queue {
    not ((old game).turns.has_run_out(name, now) and (old game).folds.is_ready_for_fold(now))
  }

  // The rest aren't rules, but steps in the proof of `obey`, which advances before and after its
  // command. Time calls no fold, so a new call must be the command's.
  claim game.folds.call == (old game).folds.call_left_at(now)

  // The second advance leaves the folds, and a turn that's running, as the command left them.
  claim if (old game).folds.is_up_to_date(now) { game.folds == (old game).folds }
  claim if (old game).turns.ends_at is some(ends_at)
      and now < ends_at
      and (old game).folds.is_ready_for_fold(now) {
    game.turns == (old game).turns
  }

  // A turn is judged before the sheet moves, by the creases that it had. A delivery can fall due
  // when a door is uncovered, and when a courier reaches one.
  end_turn(edit game, now)
    + move_paper(edit game, now)
    + deliver(edit game)
    + move_couriers(edit game, now)
    + deliver(edit game)
    + begin_turn(edit game, now)
}

fn begin_turn(edit game: Town, now: MonotonicTime) -> List<Message> {
  name = game.begin_turn(now) else return []
  [:reply(name, "It's your turn to fold, for {turns.turn_length.seconds()} seconds.")]
}

fn end_turn(edit game: Town, now: MonotonicTime) -> List<Message> {
  name = game.end_turn(now) else return []
  [:reply(name, "Your turn to fold has passed.")]
}

fn move_paper(edit game: Town, now: MonotonicTime) -> List<Message> {
  claim town.is_undisturbed(old game, game) and game.turns == (old game).turns
  claim game.folds.call == (old game).folds.call_left_at(now)
  claim if (old game).folds.is_up_to_date(now) { game.folds == (old game).folds }
  claim if (old game).folds.is_ready_for_fold(now) and now != MonotonicTime.distant_future() {
    game.folds.is_ready_for_fold(now)
  }

  claim game.folds.is_up_to_date(now) and game.folds.paper == (old game).folds.forecast(now)
  claim creases.keeps_forecast((old game).folds, game.folds, now)

  var messages = List<Message>()
  before = copy game.folds.paper
  while game.move_paper(now) is some(change) {
    messages.push(:news(words.change(change, game.folds.paper)))
  }

  if messages.is_empty() or game.folds.paper == before { return messages }
  for name, courier in game.couriers {
    if words.crossing_from(game.folds.paper, courier.spot) is some(text) {
      messages.push(:reply(name, text))
    }

    destination = game.parcel_of(name)?.to else continue
    is_buried = routes.is_buried(game.folds.paper, destination)
    if is_buried != routes.is_buried(before, destination) {
      messages.push(:reply(name, words.burial(destination, is_buried)))
    }
  }

  messages
}

fn move_couriers(edit game: Town, now: MonotonicTime) -> List<Message> {
  proved require game.folds.is_up_to_date(now)  // Nobody crosses by a crease that's due to open.
  proved require game.has_nothing_due()         // Nobody walks away from a delivery.
  claim game.folds == (old game).folds and game.turns == (old game).turns
  claim promises.all_move_fairly(old game, game, now)

  var messages = List<Message>()
  for name in game.couriers.keys() {
    made = game.walk(name, now) else continue
    text = words.progress(made, game.folds.paper, game.spot_of(name)) else continue
    messages.push(:reply(name, text))

    destination = game.parcel_of(name)?.to else continue
    if game.spot_of(name) == destination.door()
        and routes.is_buried(game.folds.paper, destination) {
      messages.push(:reply(name, "The door is buried, and can't open. Wait here, or type unfold."))
    }
  }

  messages
}

fn deliver(edit game: Town) -> List<Message> {
  claim game.folds == (old game).folds and game.has_nothing_due()
  claim town.all_stay_put(old game, game) and game.turns == (old game).turns

  var messages = List<Message>()
  numbers = game.mail.parcels.keys()
  for done, number in numbers {
    invariant every due: Int {
      if game.is_due(due) { numbers[done..].has(due) }
    }

    town.Delivery { courier, parcel } = game.deliver(number) else continue
    messages.push(
      :news("{courier} delivers a parcel to the {parcel.to}, for {words.coins(parcel.pay)}.")
    )
    messages.push(:reply(courier, "You have {words.coins(game.couriers[courier].coins)}."))
    for line in views.parcels_here(game, courier) { messages.push(:reply(courier, line)) }
  }

  messages
}

pub fn obey(edit game: Town, name: Str, command: GameCommand, now: MonotonicTime) -> List<Message> {
  claim promises.is_fair_command(old game, game, name, :game(command), now)

  earlier = advance(edit game, now)  // so that the command never meets a town that's out of date
  prove identical(game, promises.caught_up(old game, now))
  answers = carry_out(edit game, name, command, now) catch refusal {
    [:reply(name, words.game_refusal(() => fail refusal))]
  }

  // Any turn that had run out is over, so the second advance takes nobody's place away.
  prove if now != MonotonicTime.distant_future() {
    every waiting in game.turns.queue { not game.turns.has_run_out(waiting, now) }
  }

  prove promises.respects_queue(old game, game, name, command is :pass, now)
  prove promises.keeps_turn_time(old game, game, now)
  prove promises.respects_turn(promises.caught_up(old game, now), game, name, now)

  // A rested courier's step is taken at once, and the next turn to fold begins at once.
  earlier + answers + advance(edit game, now)
}

fn carry_out(
  edit game: Town,
  name: Str,
  command: GameCommand,
  now: MonotonicTime,
) -> List<Message> {
  proved require game.folds.is_up_to_date(now)

  // Only a fold or an unfold reaches the folds. Each gives its warning, and moves nothing.
  claim creases.springs_no_surprise((old game).folds, game.folds, now)
  claim if command is :fold(_) | :unfold {
    town.is_undisturbed(old game, game)
  } else {
    game.folds == (old game).folds
  }

  // A command touches no other courier, and only directions touch the player's own.
  claim town.is_only_courier_changed(old game, game, name) and town.all_stay_put(old game, game)
  claim command is :step(_) | :go(_) | :stop or identical(game.couriers, (old game).couriers)

  // Nobody jumps the queue.
  claim promises.respects_queue(old game, game, name, command is :pass, now)

  // The rest aren't rules, but steps in the proof of `obey`. For `respects_turn`, another player's
  // turn is left alone.
  claim if (old game).turns.queue.first() is some(first)
      and first != name
      and (old game).folds.is_ready_for_fold(now) {
    game.folds == (old game).folds and game.turns.queue.first() == first
  }

  // For `respects_queue`, a fold that's called is a new one, and the next advance won't land it.
  claim game.folds.call == (old game).folds.call
    or ((old game).folds.call is none and game.folds.call?.lands_at == now + 5s)

  // For `keeps_turn_time`, a turn's time changes only if its player leaves the queue.
  claim game.turns.ends_at == (old game).turns.ends_at
    or (game.turns.ends_at is none
      and (old game).turns.queue.first() == name
      and not game.turns.queue.has(name))

  reply: Text = match command {
    :step(step) => {
      game.queue_step(name, step)
      return []  // The step is reported when it's taken.
    }
    :go(target) => {
      goal = spot_for(game, name, target)
      steps = game.head_for(name, goal)
      "You set out for {words.place(goal)}: {words.distance(steps)}."
    }
    :stop => {
      game.stop(name)
      "You stop at {words.place(game.spot_of(name))}."
    }
    :fold(fold) => return call_fold(edit game, name, fold, now)
    :preview(some(fold)) => try_fold(game, name, fold, now)
    :preview(none) => match game.folds.call {
      some(call) => views.preview(game, name, call.paper)
      none => "No fold has been called. Name a line, as in try H."
    }
    :unfold => {
      crease = game.call_unfold(name, now)
      left = words.until(crease.relaxes_at, now)
      return [:news("{name} tugs at the crease at {crease.line}. It opens in {left}.")]
    }
    :pass => if game.pass(name) { "You leave the queue." } else { "You aren't in the queue." }
    :jobs => views.jobs(game, name)
    :pick_up(wanted) => {
      number = game.pick_up(name, wanted)
      "You take parcel {number}, for {words.label(game.mail.parcels[number])}."
    }
    :put_down => "You put down parcel {game.put_down(name)}."
    :look => views.layer(game, name, now)
    :stack => views.stack(game, name)
    :sheet => views.flattened(game, name, now)
    :who => views.ranking(game)
    :help(topic) => help.page(topic)
  }

  [:reply(name, reply)]
}

fn call_fold(edit game: Town, name: Str, fold: Fold, now: MonotonicTime) -> List<Message> {
  game.call_fold(name, fold.line, fold.way_for(game.folds.paper, game.spot_of(name)), now)
  call = game.folds.call else panic("a fold has just been called")
  left = words.until(call.lands_at, now)
  var messages: List<Message> = [
    :news("{name} calls a fold along {call.line}. It lands in {left}."),
  ]
  for courier in game.couriers.keys() {
    destination = game.parcel_of(courier)?.to else continue
    if routes.is_buried(call.paper, destination)
        and not routes.is_buried(game.folds.paper, destination) {
      messages.push(:reply(courier, "It will bury your destination, the {destination}!"))
    }
  }

  messages
}

// What the player would get by making `fold` as soon as a fold can be called.
fn try_fold(game: Town, name: Str, fold: Fold, now: MonotonicTime) -> Text {
  proved require game.folds.is_up_to_date(now)

  var future = Outlook { folds: game.folds, time: now }
  heading: Text = match future.wait_until_ready() {
    some(:folded(line)) => "Once the fold along {line} has landed:\n"
    some(:relaxed(line)) => "Once the crease at {line} has opened:\n"
    some(:slackening(_)) | none => ""
  }

  paper = future.folds.paper
  folded = paper.folded(fold.line, fold.way_for(paper, game.spot_of(name)))
    else fail creases.Refusal.along_the_edge
  heading + views.preview(game, name, folded)
}

// The spot that a player means by the place that they gave to `go` or `plan`.
pub fn spot_for(game: Town, name: Str, target: Target) -> Spot {
  match target {
    :destination => (game.parcel_of(name) else fail post.Refusal.empty_handed).to.door()
    :address(address) => address.door()
    :square(square, side) => Spot { square, side: side else game.spot_of(name).side }
  }
}
