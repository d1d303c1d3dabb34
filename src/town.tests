import ./helpers { after }

// With only three, they often meet.
type Name = ann | bob | cy

type Action =
  | come_or_go(Name)
  | step(Name, Step)
  | head_for(Name, Address)
  | pick_up(Name)
  | put_down(Name)
  | run_errand(Name)
  | fold(Line, Way)
  | unfold
  | wait(seconds: u8)

// The square of paper that each courier and each parcel is on.
fn Town.census(self) -> List<(Text, Spot)> {
  @couriers.map((name, courier) => (copy name, courier.spot)) + @mail.parcels.map(
    (number, parcel) => (
      "#{number}",
      match parcel.whereabouts {
        :lying(spot) => spot
        :carried(name) => @spot_of(name)
      },
    )
  )
}

fn Town.empty_doors(self) -> List<Address> {
  Address.all.filter(address => @mail.lying_at(address.door()).is_empty())
}

// A town, and an account of its parcels that's kept apart from it.
type Trial {
  game: Town,
  elapsed: Duration = 0s,
  seen: Set<Int> = Set(),
  delivered: Set<Int> = Set(),
  owed: Map<Text, Int> = Map(),
}

fn Trial.pass_a_second(edit self) {
  @elapsed += 1s
  before = @game.census()
  while @game.move_paper(after(@elapsed)) is not none { expect @game.census() == before }
  for name in @game.couriers.keys() { _ = @game.walk(name, after(@elapsed)) }
  for number in @game.mail.parcels.keys() {
    Delivery { courier, parcel } = @game.deliver(number) else continue
    expect @delivered.add(number) and not routes.is_buried(@game.folds.paper, parcel.to)
    @owed.get_or_insert(courier, 0) += parcel.pay
  }
}

fn Trial.next_caller(self) -> Text? { @game.turns.queue.first() else @game.couriers.keys().first() }

fn Trial.act(edit self, action: Action) {
  match action {
    :come_or_go(who) if @game.couriers.has(who.name) => {
      @game.leave(who.name)
      _ = @owed.swap_remove(who.name)
    }
    :come_or_go(who) => @game.join(who.name, after(@elapsed))
    :step(who, _) | :head_for(who, _) | :pick_up(who) | :put_down(who) | :run_errand(who)
      if not @game.couriers.has(who.name) => {}
    :step(who, step) => @game.queue_step(who.name, step)
    :head_for(who, address) => _ = @game.head_for(who.name, address.door())
    :pick_up(who) => _ = @game.pick_up(who.name, none)
    :put_down(who) => _ = @game.put_down(who.name)
    :run_errand(who) => {
      number = @game.mail.carried_by(who.name) else @game.pick_up(who.name, none)
      _ = @game.head_for(who.name, @game.mail.parcels[number].to.door())
    }
    :fold(line, way) => @game.call_fold(@next_caller() else return, line, way, after(@elapsed))
    :unfold => _ = @game.call_unfold(@next_caller() else return, after(@elapsed))
    :wait(seconds) => for _ in 0..Int(seconds) % 40 { @pass_a_second() }
  }
}

test "whatever couriers do, folds move nothing and every parcel is accounted for" (
  seed: Int,
  actions: List<Action>,
) {
  var trial = Trial { game: new(seed) }
  opening: List<Action> = [:come_or_go(:ann), :come_or_go(:bob), :run_errand(:ann)]
  for action in opening + actions + [:wait(39)] {
    trial.act(action) catch _ {}
    in_town = Set.of(trial.game.mail.parcels.keys())
    trial.seen.add_all(in_town.union(trial.delivered))
    expect trial.seen == in_town.union(trial.delivered) and not in_town.has_any(trial.delivered)
    for name, courier in trial.game.couriers {
      expect courier.coins == (trial.owed.get(name) else 0)
    }

    expect trial.game.empty_doors() == [] or in_town.size >= 12 + trial.game.couriers.size
  }
}

test "a courier who leaves puts their parcel down, and the door has another meanwhile" {
  var game = new(1)
  game.join("ann", after(0s))
  number = game.pick_up("ann", none)
  expect game.mail.lying_at(helpers.front("A1")) == [13]
  game.queue_step("ann", :east)
  _ = game.walk("ann", after(0s))
  game.leave("ann")
  expect game.mail.lying_at(helpers.front("B1")) == [number]
}

// Ann walks to `goal`, however long that takes.
fn Trial.walk_ann_to(edit self, goal: Spot) {
  _ = @game.head_for("ann", goal)
  while not @game.couriers["ann"].is_still() { @pass_a_second() }
}

test "a door stays empty while the town is full of parcels, until a delivery or a newcomer" {
  var trial = Trial { game: new(1) }
  trial.game.join("ann", after(0s))
  for _ in 0..2 {
    _ = trial.game.pick_up("ann", none)
    trial.walk_ann_to(helpers.front("B1"))
    _ = trial.game.put_down("ann")
    trial.walk_ann_to(helpers.front("A1"))
  }

  expect trial.game.mail.parcels.size == 13 and trial.game.empty_doors() == [:bakery]

  if each(true, false) {
    trial.game.join("bob", after(trial.elapsed))
    expect trial.game.mail.parcels.size == 14
  } else {
    trial.walk_ann_to(helpers.front("B1"))
    expect trial.game.pick_up("ann", none) == 1  // It's the older of the two there.
    trial.walk_ann_to(Address.mill.door())
    expect trial.delivered.has(1) and trial.game.mail.parcels.size == 13
  }

  expect trial.game.empty_doors() == []
}

test "newcomers fill every door before any is shared" {
  var game = new(1)
  for i in 0..12 { game.join("courier{i}", after(0s)) }
  expect Address.all.all(
    address => game.couriers.any((_, courier) => courier.spot == address.door())
  )
}
