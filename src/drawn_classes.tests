// Plays drawn classes on the server and on a plain model, and compares all that the class is shown.
// The model is written from SPEC.md and NOTES.md, and shares no code with the server.
import calls { Edit, Seen }
import server/scenarios { TestClient, kill, start, wait }
import ../share/feed { small_feed, Kilograms, Money, Price }
import ./best_move { BestMove, Shortfall }
import ./class_record { downloaded_rows }
import ./main { play }
import ./people { invited }
import ./recipes { Recipe }
import ./results { Move }
import ./rounds { sams_class, Plan, Terms }
import ./roster

with scenarios

// ## The model

// A batch of the small feed, which corn makes up to 100 kg.
data Blend { soy: Int, bran: Int }

fn Blend.kilograms(self) -> List<Int> { [100 - @soy - @bran, @soy, @bran] }

fn Blend.meets_limits(self) -> Bool {
  corn = 100 - @soy - @bran
  (protein, fiber) = (80 * corn + 440 * @soy + 154 * @bran, 20 * corn + 60 * @soy + 100 * @bran)
  corn >= 0 and @bran <= 25 and 16_000 <= protein <= 20_000 and 3_000 <= fiber <= 5_000
}

fn Blend.cents_at(self, prices: [Int]) -> Int {
  (100 - @soy - @bran) * prices[0] + @soy * prices[1] + @bran * prices[2]
}

// Half of all the changes, since a swap takes one kilogram out and puts one in.
fn Blend.swaps_from(self, last: Blend) -> Int {
  (soy, bran) = (@soy - last.soy, @bran - last.bran)
  (soy.abs() + bran.abs() + (soy + bran).abs()) / 2
}

const good_blends: List<Blend> = List
  .filled_by(101 * 101, i => Blend { soy: i / 101, bran: i % 101 })
  .filter(blend => blend.meets_limits())

type Who = ann | bo | cy | di
type Place = outside | in_class | removed

// Any of `best_blends` may be shown as the best move.
data Turn { move: Move, blend: Blend?, cents: Int, best_blends: List<Blend>, best_cents: Int }

// `turns` has one for each closed round, even those from before the trainee joined.
data Trainee {
  name: Text,
  place: Place = :outside,
  held: Blend? = none,
  handed_in: Blend? = none,
  turns: List<Turn> = [],
}

fn Trainee.can_move_to(self, blend: Blend, allowance: Int) -> Bool {
  blend.meets_limits() and (@held.map(last => blend.swaps_from(last)) else 0) <= allowance
}

fn Trainee.best_cents(self, prices: [Int], allowance: Int) -> Int {
  legal = good_blends.filter(blend => @can_move_to(blend, allowance))
  legal.map(blend => blend.cents_at(prices)).min() else panic("there's always a legal move")
}

fn Trainee.running_cents(self, rounds: Int) -> Int { @turns[..rounds].sum(turn => turn.cents) }

// `benchmarks` has what each closed round's cheapest batch cost.
data Model { trainees: List<Trainee>, benchmarks: List<Int> = [] }

fn Model.close_round(edit self, prices: [Int], allowance: Int) {
  cheapest = good_blends.map(blend => blend.cents_at(prices)).min() else panic("there are some")

  // This is only given out once, since everyone has a recipe after that, even those yet to join.
  blends = @current().filter_map(trainee => trainee.handed_in else trainee.held)
  starting = blends.sorted_by(it => (it.cents_at(prices), 100 - it.soy - it.bran, it.soy)).last()
  @benchmarks.push(cheapest)
  for edit trainee in @trainees {
    move: Move = match (trainee.held, trainee.handed_in) {
      (some(last), some(blend)) => :swapped(blend.swaps_from(last))
      (some(_), none) => :kept
      (none, some(_)) => :first_recipe
      (none, none) => if starting is none { :no_recipe } else { :given }
    }

    blend = trainee.handed_in else trainee.held else starting
    cents = blend.map(it => it.cents_at(prices)) else cheapest
    best_cents = trainee.best_cents(prices, allowance)
    best_blends: List<Blend> = if blend is some(own) and cents <= best_cents {
      [own]
    } else {
      good_blends.filter(
        it => trainee.can_move_to(it, allowance) and it.cents_at(prices) == best_cents
      )
    }

    trainee.turns.push(Turn { move, blend, cents, best_blends, best_cents })

    trainee.held = blend
    trainee.handed_in = none
  }
}

fn Model.current(self) -> List<Trainee> { @trainees.filter(trainee => trainee.place is :in_class) }

// Of those with a recipe: how many there are, how many could reach the benchmark's cost, and the
// least and the most that any could save.
fn Model.forecast(self, prices: [Int], allowance: Int) -> (Int, Int, Int, Int)? {
  cheapest = Trainee { name: "" }.best_cents(prices, allowance)
  var reaching = 0, savings = List<Int>()
  for trainee in @current() {
    kept = trainee.held else continue
    if trainee.best_cents(prices, allowance) == cheapest { reaching += 1 }
    savings.push(kept.cents_at(prices) - trainee.best_cents(prices, allowance))
  }

  (savings.size, reaching, try savings.min(), try savings.max())
}

// What a trainee missed in a closed round, and what was out of their reach.
fn Model.shortfall(self, trainee: Trainee, number: Int) -> Shortfall {
  Turn { cents, best_cents, .. } = trainee.turns[number - 1]
  Shortfall {
    missed: Money.units(cents - best_cents),
    out_of_reach: Money.units(best_cents - @benchmarks[number - 1]),
    is_cheapest: true,
  }
}

// Each trainee's name, with their cost, running cost and rank in each round. The best is first.
fn Model.standings(self) -> List<(Text, List<(Int, Int, Int)>)> {
  (current, closed) = (@current(), @benchmarks.size)
  current.sorted_by(it => (it.running_cents(closed), it.name[..])).map(trainee => {
    scores = List.filled_by(closed, i => {
      running = trainee.running_cents(i + 1)
      place =
        current.map(other => other.running_cents(i + 1)).sorted().find(running) else panic("listed")
      (trainee.turns[i].cents, running, place + 1)
    })

    (copy trainee.name, scores)
  })
}

fn money_cell(cents: Int) -> Text { "{cents / 100}.{(cents % 100).zero_pad(2)}" }

fn Blend.cells(self) -> Text { "{100 - @soy - @bran},{@soy},{@bran}" }

// The rows of the file that a trainee downloads, or the senior if `reader` is none. `open_prices`
// is none between rounds.
fn Model.file_for(self, reader: Text?, open_prices: List<Int>?) -> List<Text> {
  var rows = List<Text>()
  for number in 1..=@benchmarks.size + (if open_prices is none { 0 } else { 1 }) {
    for trainee in @current() {
      is_own = reader == trainee.name
      email = if is_own or reader is none { "{trainee.name}@example.com" } else { "" }
      figures = if number <= @benchmarks.size {
        @closed_cells(trainee, number)
      } else if is_own and trainee.handed_in is some(blend) and open_prices is some(prices) {
        "yes,{blend.cells()},{money_cell(blend.cents_at(prices))},,,,"
      } else {
        if trainee.handed_in is none { "no,,,,,,,," } else { "yes,,,,,,,," }
      }

      rows.push("{number},{trainee.name},{email},{figures},")
    }
  }

  rows
}

fn Model.closed_cells(self, trainee: Trainee, number: Int) -> Text {
  Turn { move, blend, cents, best_cents, .. } = trainee.turns[number - 1]
  handed_in = if move is :first_recipe | :swapped(_) { "yes" } else { "no" }
  running = trainee.running_cents(number)
  rank = 1 + @current().count(other => other.running_cents(number) < running)
  costs = "{money_cell(cents)},{money_cell(running)},{rank},{money_cell(cents - best_cents)}"
  "{handed_in},{blend.map(it => it.cells()) else ",,"},{costs},yes"
}

// ## What's drawn

// With so few prices, costs often tie.
type Dimes = Int where 0 <= it <= 6
type Allowance = Int where 0 <= it <= 12
type Soy = Int where 16 <= it <= 34
type Bran = Int where 0 <= it <= 26

// `move_well` hands in one of the trainee's legal moves, and `try_blend` may break any limit.
type Action =
  | join(Who)
  | remove(Who)
  | restore(Who)
  | move_well(Who, u16)
  | try_blend(Who, Soy, Bran)

type Actions = List<Action> where it.size <= 8
type Ending = by_senior | at_deadline | server_down_at_deadline

// The round opens with these terms, and the senior tries to correct them after `until` actions.
data Slip { dimes: [Dimes; 3], allowance: Allowance?, until: u8 }

data DrawnRound {
  dimes: [Dimes; 3],
  allowance: Allowance,
  slip: Slip?,
  during: Actions,
  ending: Ending,
  after: Action,
}

type DrawnRounds = List<DrawnRound> where 2 <= it.size <= 5

// ## The server beside it

data Course {
  senior: TestClient,
  id: Text,
  code: Text,
  clients: List<(TestClient, Text)>,
  model: Model,
  first_shown: Map<(Text, Int), BestMove> = Map(),  // by trainee and round
}

fn Course.new() -> Course {
  (senior, id) = sams_class()
  code = senior.send(Server.roster.get(id)).code
  model = Model { trainees: Who.all.map(who => Trainee { name: who.name }) }
  Course { senior, id, code, clients: Who.all.map(who => invited(who.name)), model }
}

// `open_terms` is none between rounds.
fn Course.act(edit self, action: Action, open_terms: Terms?) {
  match action {
    :join(who) => {
      edit trainee = @model.trainees[Int(who)]
      reply = @clients[Int(who)].0.post_call(Server.roster.join(@code))
      expect reply.status() == if trainee.place is :removed { 403 } else { 200 }
      if trainee.place is :outside { trainee.place = :in_class }
    }
    :remove(who) => @set_place(who, :removed)
    :restore(who) => @set_place(who, :in_class)
    :move_well(who, choice) => {
      @act(:join(who), open_terms)
      trainee = copy @model.trainees[Int(who)]
      moves = good_blends.filter(blend => trainee.can_move_to(blend, open_terms?.allowance else 0))
      @hand_in(who, moves[Int(choice) % moves.size], open_terms)
    }
    :try_blend(who, soy, bran) => @hand_in(who, Blend { soy, bran }, open_terms)
  }
}

fn Course.set_place(edit self, who: Who, place: Place) {
  edit trainee = @model.trainees[Int(who)]
  call = Server.roster.set_removed(@id, @clients[Int(who)].1, place is :removed)
  expect @senior.post_call(call).status() == if trainee.place is :outside { 404 } else { 200 }
  if trainee.place is not :outside { trainee.place = place }
}

fn Course.hand_in(edit self, who: Who, blend: Blend, open_terms: Terms?) {
  rounds_shown = @senior.send(Server.rounds.list(@id))
  latest = rounds_shown.last() else panic("round 1 has opened")
  edit trainee = @model.trainees[Int(who)]
  change = Edit.of(recipe_of(trainee.handed_in else trainee.held), recipe_of(blend))
  call = Server.recipes.hand_in(@id, latest.number, Seen.of(latest.plan.terms), change)
  client = copy @clients[Int(who)].0
  if trainee.place is not :in_class {
    expect client.send(call) fails e and e.kind is :not_found
  } else if open_terms is some(terms) and trainee.can_move_to(blend, terms.allowance) {
    expect client.send(call) == recipe_of(blend)
    trainee.handed_in = blend
  } else {
    expect client.send(call) fails e and e.kind is :invalid
  }
}

fn recipe_of(blend: Blend?) -> Recipe {
  kilograms: List<Int> = blend.map(it => it.kilograms()) else [0, 0, 0]
  Recipe { mix: kilograms.map(kg => Kilograms(kg)), note: "" }
}

fn terms_at(dimes: [Dimes], allowance: Allowance) -> Terms {
  Terms { prices: dimes.map(it => Price(Money.units(it * 10))), allowance, news: "" }
}

// Returns the plan that stands. Even a removed trainee's recipe fixes the allowance.
fn Course.correct(self, number: Int, plan: Plan, wanted: Terms) -> Plan {
  corrected = Plan { ..plan, terms: wanted }
  call = Server.rounds.correct(@id, number, Edit.of(plan, corrected))
  is_fixed = @model.trainees.any(trainee => trainee.handed_in is not none)
  if is_fixed and wanted.allowance != plan.terms.allowance {
    expect @senior.send(call) fails e and e.kind is :invalid
    return plan
  }

  expect @senior.send(call) == corrected
  corrected
}

fn Course.play_round(edit self, number: Int, round: DrawnRound) {
  wanted = terms_at(round.dimes, round.allowance)
  opening = round.slip.map(it => terms_at(it.dimes, it.allowance else round.allowance)) else wanted
  var plan = Plan { terms: opening, deadline: Clock.now() + 1m }
  @senior.send(Server.rounds.open(@id, number, Seen.of(small_feed()), plan))
  until = Int(round.slip?.until else 0) % (round.during.size + 1)
  for action in round.during[..until] { @act(action, plan.terms) }
  if round.slip is not none { plan = @correct(number, plan, wanted) }
  for action in round.during[until..] { @act(action, plan.terms) }

  (prices, allowance) = (plan.terms.prices, plan.terms.allowance)
  cents = prices.map(price => price.units)
  expect @senior.send(Server.rounds.list(@id)).last()?.is_repriced == (prices != opening.prices)
  @compare_standings()
  @compare_files(cents)
  expect @senior.send(Server.rounds.forecast(@id, prices, allowance)).map(it => {
    (it.trainee_count, it.reaching_count, it.least_saving.units, it.most_saving.units)
  }) == @model.forecast(cents, allowance)

  if round.ending is :server_down_at_deadline { kill() }
  if round.ending is :by_senior { @senior.send(Server.rounds.close(@id, number)) } else { wait(1m) }
  if round.ending is :server_down_at_deadline { start([]) }
  wait(2s)
  @model.close_round(cents, allowance)
  @act(round.after, none)
  @compare_standings()
  @compare_files(none)
}

fn Course.compare_files(self, open_prices: List<Int>?) {
  expect downloaded_rows(@senior, @id) == @model.file_for(none, open_prices)
  for i, trainee in @model.trainees {
    if trainee.place is :in_class {
      expect downloaded_rows(@clients[i].0, @id) == @model.file_for(trainee.name, open_prices)
    } else {
      expect @clients[i].0.send(Server.class_record.download(@id)) fails e and e.kind is :not_found
    }
  }
}

// Everyone in the class is shown the same figures.
fn Course.compare_standings(edit self) {
  for i, trainee in copy @model.trainees {
    if trainee.place is not :in_class { continue }
    shown = @clients[i].0.send(Server.results.standings(@id))
    expect shown.trainees.filter(it => it.is_me).map(it => it.name) == [trainee.name]
    expect shown.trainees.map(it => {
      (
        copy it.name,
        it.scores.map(score => (score.cost.units, score.running_cost.units, score.rank)),
      )
    }) == @model.standings()

    expect shown.benchmark.map(cost => cost.units)
      == List.filled_by(@model.benchmarks.size, n => @model.benchmarks[..n + 1].sum())

    closed = @model.benchmarks.size
    expect shown.trainees.first_where(it => it.is_me)?.scores.map(score => score.shortfall)
      == List.filled_by(closed, n => some(@model.shortfall(trainee, n + 1)))

    last = @clients[i].0.send(Server.results.last_best_move(@id))
    expect (last?.number else 0) == closed
    if last is some(it) { @compare_best_move(trainee, closed, it.best) }
  }
}

fn Course.compare_best_move(edit self, trainee: Trainee, number: Int, shown: BestMove) {
  turn = trainee.turns[number - 1]
  expect shown.from == trainee.turns.get(number - 2)?.blend.map(it => recipe_of(it).mix)
  expect shown.made == turn.blend.map(it => recipe_of(it).mix)
  expect turn.best_blends.any(blend => recipe_of(blend).mix == shown.mix)
  expect shown.cost.units == turn.best_cents
  expect shown.shortfall == @model.shortfall(trainee, number)
  expect @first_shown.get_or_insert((copy trainee.name, number), shown) == shown
}

fn Course.compare_debrief(edit self, number: Int) {
  shown = @senior.send(Server.results.debrief(@id, number))
  expected = @model.current().sorted_by(it => {
    (it.turns[number - 1].cents, it.turns[number - 1].blend is none, it.name[..])
  })

  expect shown.map(batch => batch.name) == expected.map(trainee => trainee.name)
  for i, batch in shown {
    Turn { move, blend, cents, .. } = expected[i].turns[number - 1]
    expect batch.move == move and batch.cost.units == cents
    expect batch.mix == blend.map(it => recipe_of(it).mix)
    @compare_best_move(expected[i], number, batch.best else panic("every trainee has one"))
  }
}

test "a class's costs, ranks, best moves, forecasts, files and refusals agree with a plain model" (
  drawn: DrawnRounds,
) {
  set_time_limit(2m)
  play(() => {
    var course = Course()
    for i, round in drawn { course.play_round(i + 1, round) }
    for number in 1..=drawn.size { course.compare_debrief(number) }
  })
}
