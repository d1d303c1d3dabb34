// Plays commands and the passing of time on the town, and says who is to be told what.
import ./commands { Command, Target }
import ./couriers
import ./grid { Spot }
import ./town { Town }
import ./words

pub type Message = reply(name: Text, text: Text) | news(Text)

pub fn join(edit game: Town, name: Str, now: MonotonicTime) -> List<Message> {
  game.join(name, now)
  [:reply(name, "Welcome, {name}. You are at {words.place(game.spot_of(name))}.")]
}

// Makes everything happen that's due by `now`.
pub fn advance(edit game: Town, now: MonotonicTime) -> List<Message> {
  var messages = List<Message>()
  for name in game.couriers.keys() {
    made = game.walk(name, now) else continue
    text = words.progress(made, game.folds.paper, game.spot_of(name)) else continue
    messages.push(:reply(name, text))
  }

  messages
}

pub fn obey(edit game: Town, name: Str, command: Command, now: MonotonicTime) -> List<Message> {
  earlier = advance(edit game, now)  // so that the command never meets a town that's out of date
  answer = carry_out(edit game, name, command) catch refusal {
    some(:reply(name, words.walking_refusal(refusal)))
  }

  var messages = earlier
  if answer is some(message) { messages.push(message) }
  messages + advance(edit game, now)  // so that a rested courier's step is taken at once
}

// Returns none for a step, which is reported when it's taken.
fn carry_out(edit game: Town, name: Str, command: Command) -> Message? {
  reply: Text = match command {
    :step(step) => {
      game.queue_step(name, step)
      return none
    }
    :go(target) => {
      goal = spot_for(target, game.spot_of(name))
      steps = game.head_for(name, goal)
      "You set out for {words.place(goal)}: {steps.with_noun("step", "steps")}."
    }
    :stop => {
      game.stop(name)
      "You stop at {words.place(game.spot_of(name))}."
    }
    :who => {
      names = game.couriers.keys().sorted()
      names.map(each => "{each} is at {words.place(game.spot_of(each))}.").join("\n")
    }
    :quit => "Goodbye."
  }

  :reply(name, reply)
}

fn spot_for(target: Target, from: Spot) -> Spot {
  match target {
    :address(address) => address.door()
    :square(square, side) => Spot { square, side: side else from.side }
  }
}
