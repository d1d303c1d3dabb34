// The state that all connections share: the town, and what its players are owed or allowed.
import cores
import rate_limit { Bucket, BucketLimit }
import shared_state { SharedState, Tx, Visitor }
import tasks
import ./commands { Command }
import ./creases
import ./hush { Hush }
import ./outboxes { Outboxes }
import ./plans { Advice, Question }
import ./play
import ./remarks { Allowances }
import ./requests { Requests }
import ./town { Town }
import ./turns
import ./views
import ./words

const tick = 100ms
const plan_requested = tasks.Notify.new()

// How often arrivals and departures are announced. A whole town can arrive at once. A server's
// first 64 don't count, so a fresh one announces up to 320 at once. That's because the bucket dates
// from the distant past, and is full again after each of the 64 takes that bring it up to date.
const gossip_limit = BucketLimit { n: 2, per: 1s, burst: 256 }

pub shared port Shared = SharedState<Lobby>

// The town is frozen so that emptying an outbox, which is most changes, doesn't copy it. The
// changes that do copy it are bounded by the number of connections.
pub type Lobby {
  game: Frozen<Town>,
  pub outboxes: Outboxes = outboxes.new(),
  pub readonly plan_requests: Requests = requests.new(),
  gossip_allowance: Bucket = Bucket.full(gossip_limit, MonotonicTime.distant_past()),
  talk_allowances: Allowances = remarks.new(),
  hush: Hush = hush.new(),
}
  // A player who leaves or is sent something doesn't reach the folds.
  claim every method except [obey, advance, join] { @game.folds == (old @game).folds }
  claim every method except [obey, advance, join, leave] { identical(@game, old @game) }

fn Lobby.visit_tables(edit self, edit visitor: Visitor) {
  @outboxes.visit(edit visitor)
  @plan_requests.visit(edit visitor)
  @talk_allowances.visit(edit visitor)
}

pub fn new(seed: Int) -> SharedState<Lobby> {
  shared_state.new(Lobby { game: Frozen.of(town.new(seed)) }, Lobby.visit_tables)
}

fn Lobby.has_room_for(self, lines: [Text]) -> Bool { @hush.has_room(@game.folds, lines.size) }

// Every remark, arrival and departure goes out through this.
fn Lobby.chatter(edit self, edit tx: Tx, lines: [Text]) {
  proved require @has_room_for(lines)

  @hush.count(@game.folds, lines.size)
  @outboxes.send_all(edit tx, lines.map(line => :news(line)))
}

// The game's rules set the pace of its own news, but anyone can come and go as fast as they like.
// So news of that is dropped before it can crowd out a warning.
fn Lobby.gossip(edit self, edit tx: Tx, news: Str, now: MonotonicTime) {
  lines: List<Text> = [news]
  if @has_room_for(lines) and @gossip_allowance.try_take(gossip_limit, now) is :allowed {
    @chatter(edit tx, lines)
  }
}

// A remark goes into every outbox in one change, so its lines arrive together, and all who hear
// it hear it in the same order.
fn Lobby.say(edit self, edit tx: Tx, name: Str, typed: Str, now: MonotonicTime) {
  claim identical(@game, old @game) and identical(@plan_requests, old @plan_requests)

  lines = remarks.lines(name, typed)
  if lines.is_empty() {
    return @outboxes.tell(edit tx, name, "Say what? As in: say hello.")
  }

  match @talk_allowances.spend(name, lines.size, now, has_room: @has_room_for(lines)) {
    some(refusal) => @outboxes.tell(edit tx, name, words.talking_refusal(refusal))
    none => @chatter(edit tx, lines)
  }
}

// Returns false if the name is taken.
pub fn Lobby.join(edit self, edit tx: Tx, name: Str, now: MonotonicTime) -> Bool {
  claim @game.folds.is_up_to_date(now) and @game.folds.paper == (old @game).folds.forecast(now)
  claim creases.keeps_forecast((old @game).folds, @game.folds, now)
  claim town.all_move_fairly(old @game, @game, now)
  claim @game.turns.is_up_to_date(@game.folds, now) and town.keeps_turn_time(old @game, @game, now)
  claim turns.only_time_passes((old @game).turns, @game.turns, now)

  @advance(edit tx, now)  // so that the newcomer is shown the town as it is
  if @outboxes.has(name) { return false }
  @gossip(edit tx, "{name} comes to town.", now)
  @outboxes.add(name)
  @talk_allowances.add(name, now)
  messages = @game.edit_value(game => play.join(edit game, name, now))
  @outboxes.send_all(edit tx, messages)
  true
}

pub fn Lobby.leave(edit self, edit tx: Tx, name: Str, now: MonotonicTime) {
  claim town.is_only_courier_changed(old @game, @game, name)
  claim not @game.turns.queue.has(name) and town.respects_queue(old @game, @game, name, true, now)
  claim town.keeps_turn_time(old @game, @game, now)

  messages = @game.edit_value(game => play.leave(edit game, name, now))
  @outboxes.remove(name)
  @plan_requests.remove_all(name)
  @talk_allowances.remove(name)
  @gossip(edit tx, "{name} leaves town.", now)
  @outboxes.send_all(edit tx, messages)
}

pub fn Lobby.obey(edit self, edit tx: Tx, name: Str, command: Command, now: MonotonicTime) {
  claim @game.folds.is_up_to_date(now) and @game.folds.paper == (old @game).folds.forecast(now)
  claim creases.springs_no_surprise((old @game).folds, @game.folds, now)
  claim command is :fold(_) | :unfold or creases.keeps_forecast((old @game).folds, @game.folds, now)
  claim @game.has_nothing_due() and town.all_move_fairly(old @game, @game, now)
  claim @game.turns.is_up_to_date(@game.folds, now) and town.keeps_turn_time(old @game, @game, now)
  claim town.respects_queue(old @game, @game, name, command is :pass, now)
  claim town.respects_turn(play.caught_up(old @game, now), @game, name, now)

  messages = @game.edit_value(game => play.obey(edit game, name, command, now))
  @outboxes.send_all(edit tx, messages)
  if command is :quit { @outboxes.close(name) }
  if command is :say(typed) { @say(edit tx, name, typed, now) }
  if command is :plan(target) {
    @plan_requests.add(name, target)
    tx.wake_all(plan_requested)
  }
}

// Answers the player's oldest request for a plan, unless they have left town.
fn Lobby.answer(edit self, edit tx: Tx, name: Str, text: Str) {
  if @plan_requests.count_from(name) == 0 { return }
  @plan_requests.remove_oldest(name)
  @outboxes.tell(edit tx, name, text)
}

// What the player's oldest request asks of the town as it is now. Returns none if they have no
// request, or if it has been refused here.
fn Lobby.question_from(edit self, edit tx: Tx, name: Str, now: MonotonicTime) -> Question? {
  proved require @game.folds.is_up_to_date(now)

  match play.inquire(@game, name, try @plan_requests.oldest_from(name), now) {
    :question(question) => question
    :refused(reason) => {
      @answer(edit tx, name, reason)
      none
    }
  }
}

// Advice that has gone out of date isn't given, and its request waits for another search.
fn Lobby.give_advice(
  edit self,
  edit tx: Tx,
  name: Str,
  asked: Question,
  advice: Advice,
  now: MonotonicTime,
) {
  proved require @game.folds.is_up_to_date(now)

  current = @question_from(edit tx, name, now) else return
  if advice.still_holds(asked, current) {
    @answer(edit tx, name, views.plan(@game, name, current.errand.to, advice))
  }
}

fn Lobby.advance(edit self, edit tx: Tx, now: MonotonicTime) {
  claim @game.folds.is_up_to_date(now) and @game.folds.paper == (old @game).folds.forecast(now)
  claim creases.keeps_forecast((old @game).folds, @game.folds, now)
  claim @game.has_nothing_due() and town.all_move_fairly(old @game, @game, now)
  claim @game.turns.is_up_to_date(@game.folds, now) and town.keeps_turn_time(old @game, @game, now)
  claim turns.only_time_passes((old @game).turns, @game.turns, now)

  messages = @game.edit_value(game => play.advance(edit game, now))
  @outboxes.send_all(edit tx, messages)
}

// Keeps the town moving between commands, until it's canceled.
pub fn keep_time() {
  while tasks.sleep(tick) is :woke {
    tasks.isolated(() => shared_state.change(Shared, (state, tx) => {
      state.advance(edit tx, Clock.monotonic())
    })) catch why {
      Log.line("the town couldn't advance: {why}")
    }
  }
}

// Answers requests for plans, until it's canceled. One search runs at a time, on a helper thread,
// so that this core is free to keep the town moving.
pub fn answer_plans() {
  while plan_requested.wait_for_item(next_asker) is :ok(name) {
    tasks.isolated(() => answer_plan(name)) catch why {
      Log.line("a plan couldn't be made: {why}")
      shared_state.change(Shared, (state, tx) => {
        state.answer(edit tx, name, "That plan couldn't be made.")
      })
    }

    _ = tasks.yield_now()  // A refusal takes no search, and so doesn't wait.
  }
}

fn next_asker() -> Text? {
  shared_state.change(Shared, (state, _) => state.plan_requests.rotate())
}

fn answer_plan(name: Str) {
  question = shared_state.change(Shared, (state, tx) => {
    now = Clock.monotonic()
    state.advance(edit tx, now)
    state.question_from(edit tx, name, now)
  }) else return

  advice = cores.compute(() => plans.advise(question)) else return
  shared_state.change(Shared, (state, tx) => {
    now = Clock.monotonic()
    state.advance(edit tx, now)
    state.give_advice(edit tx, name, question, advice, now)
  })
}
