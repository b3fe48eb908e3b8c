// Shows that settling a class's closed rounds in turn gives the costs that on_record.stet defines.
import ./ledger { is_settled, settle_all, Account, ClosedRound }
import ./on_record
import ./state { State }

// Whether these are the prices and the recipes that were saved for the round.
pub spec fn is_on_record(db: State, class_id: Str, number: Int, round: ClosedRound) -> Bool {
  trainee_ids = on_record.current(db, class_id)
  db.rounds.row((class_id, number)) is some(saved)
    and round.prices == saved.terms.prices
    and round.benchmark_cost.units == on_record.cents_for(saved.benchmark, saved.terms.prices)
    and round.starting_mix == on_record.starting_mix(db, class_id, number)
    and round.reaches == db.reaches.row((class_id, number))
    and round.handed_in.size == trainee_ids.size
    and every i, trainee_id in trainee_ids {
      round.handed_in[i] == on_record.recipe(db, class_id, number, trainee_id)?.mix
    }
}

// Whether each account is right as of the end of the round. Round 0 is the start.
pub spec fn are_on_record(db: State, class_id: Str, number: Int, accounts: [Account]) -> Bool {
  trainee_ids = on_record.current(db, class_id)
  accounts.size == trainee_ids.size and every i, trainee_id in trainee_ids {
    accounts[i].mix == on_record.held_mix(db, class_id, number, trainee_id)
      and (number == 0
        or accounts[i].cost.units == on_record.cost(db, class_id, number, trainee_id))
      and accounts[i].running_cost.units == on_record.running_cost(db, class_id, number, trainee_id)
  }
}

proof fn settles_one(
  db: State,
  class_id: Str,
  number: Int,
  before: [Account],
  round: ClosedRound,
  after: [Account],
) {
  require number >= 1
    and are_on_record(db, class_id, number - 1, before)
    and is_on_record(db, class_id, number, round)
  require is_settled(before, round, after)
  claim are_on_record(db, class_id, number, after)

  trainee_ids = on_record.current(db, class_id)
  prove every i, trainee_id in trainee_ids {
    after[i].mix == on_record.held_mix(db, class_id, number, trainee_id)
  }

  prove every account in after {
    if account.mix is some(mix) { account.cost.units == on_record.cents_for(mix, round.prices) }
  }

  prove every i, trainee_id in trainee_ids {
    after[i].cost.units == on_record.cost(db, class_id, number, trainee_id)
  }
}

pub proof fn settles_up_to(
  db: State,
  class_id: Str,
  closed: [ClosedRound],
  settled: [List<Account>],
  last: Int,
) {
  require 0 <= last < closed.size
  require every i, round in closed { is_on_record(db, class_id, i + 1, round) }
  require settled == settle_all(closed, on_record.current(db, class_id).size)
  claim are_on_record(db, class_id, last + 1, settled[last])

  if last == 0 {
    settles_one(
      db,
      class_id,
      1,
      List.filled(on_record.current(db, class_id).size, Account {}),
      closed[0],
      settled[0],
    )
  } else {
    settles_up_to(db, class_id, closed, settled, last - 1)
    settles_one(db, class_id, last + 1, settled[last - 1], closed[last], settled[last])
  }
}

pub proof fn ranks_agree(db: State, class_id: Str, number: Int, accounts: [Account]) {
  require are_on_record(db, class_id, number, accounts)
  claim are_ranked(db, class_id, number, accounts)
}

// Whether comparing these accounts gives each of them the right rank.
pub spec fn are_ranked(db: State, class_id: Str, number: Int, accounts: [Account]) -> Bool {
  trainee_ids = on_record.current(db, class_id)
  accounts.size == trainee_ids.size and every i, account in accounts {
    on_record.rank(db, class_id, number, trainee_ids[i])
      == 1 + accounts.count(other => other.running_cost < account.running_cost)
  }
}
