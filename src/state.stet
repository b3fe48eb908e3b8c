// What the server saves. rules.stet has the rules that every change follows. Rows are held in
// memory, and each change is synced to a log on disk before the reply is sent.
import server/members
import server/private_rows { Private }
import server/saved_state
import server/store
import ../share/feed { Feed, Kilograms, Price }
import ../share/mix { Mix }
import ./class_code
import ./fairness
import ./on_record
import ./roles { Role }
import ./rules

// A form shows the message that follows each `where`.
pub type UserName = Text
  where not it.is_blank() and it.char_count() <= 100, "Enter a name of up to 100 characters."

pub type Title = Text
  where not it.is_blank() and it.char_count() <= 80, "Enter a name of up to 80 characters."

// One group of trainees, who all work on the same feed.
pub data Class { title: Title, senior_id: Text, code: Text, feed: Feed, is_finished: Bool = false }

pub data ClassIndexes { code: store.Index<Text> }

pub ClassIndexes is store.Indexes<Text, Class> {
  fn add_keys(edit self, _id: Text, class: Class) { @code.add_unique(class_code.plain(class.code)) }
}

pub data Enrollment { is_removed: Bool = false }

pub type Remark = Text where it.char_count() <= 500, "Keep this to 500 characters."

// What trainees work from in a round. The prices are in the order of the feed's ingredients, and
// `allowance` is how much may be swapped.
pub data Terms { prices: List<Price>, allowance: Kilograms, news: Remark }

// `benchmark` is the cheapest batch that was found at the round's prices, with no limit on swaps.
// `removed_ids` has the trainees who stood removed when it closed. `is_repriced` says that its
// prices have been changed since it opened.
pub data Round {
  terms: Terms,
  deadline: Moment?,
  benchmark: Mix,
  is_closed: Bool = false,
  removed_ids: List<Text> = [],
  is_repriced: Bool = false,
}

pub data RoundIndexes { deadline: store.Due }

pub RoundIndexes is store.Indexes<(Text, Int), Round> {
  fn add_keys(edit self, _key: (Text, Int), round: Round) {
    if not round.is_closed { @deadline.add(round.deadline) }
  }
}

// `starting_mix` is the class's starting recipe, if it had one when a round opened.
pub data Opening { starting_mix: Mix? }

// `note` is the trainee's reasoning, which the class reads once the round has closed.
pub data Recipe { mix: Mix, note: Remark }

// The cheapest batch that was found for whoever began a round with `from`, which is none for those
// who had no recipe. `is_cheapest` is false if the search couldn't show that there's none cheaper.
pub data Reach { from: Mix?, to: Mix, is_cheapest: Bool }

pub type State {
  // By user id. Show these to trainees, and not email addresses.
  pub names: store.Table<Text, UserName> = store.Table(),
  pub classes: store.Table<Text, Class, store.InMemory, ClassIndexes> = store.Table(),  // by id

  // By class and trainee. Other modules can only add to this with `enroll`.
  pub readonly enrollments: store.Table<(Text, Text), Enrollment> = store.Table(),

  // By class and number. A class's rounds are numbered from 1, with no gaps.
  pub rounds: store.Table<(Text, Int), Round, store.InMemory, RoundIndexes> = store.Table(),

  // By class and round. A round that closed before these were saved has no row.
  pub openings: store.Table<(Text, Int), Opening> = store.Table(),

  // By class, round and trainee. A trainee who keeps their last recipe has no row for that round.
  pub recipes: store.Table<(Text, Int, Text), Private<Recipe>> = store.Table(),

  // By class and closed round. A round that closed before there were best moves has no row.
  pub reaches: store.Table<(Text, Int), List<Reach>> = store.Table(),
}

pub State is store.Tables

pub const database = saved_state.Database<State>.new()

// Users sign in with an email address that they've shown is theirs. Their session is in a cookie.
pub const store_options: saved_state.Options = saved_state.Options {
  members: members.Options {
    token_transport: :cookie,
    names: :confirmed_emails,
    // So that an admin who leaves can be removed by another. Any admin can then demote or disable
    // the rest, so say that in your README.
    top_role: Role.admin.rank(),
  },
}

pub State is saved_state.Stored {
  keeps_members = true
  keeps_jobs = true
  staff_role = Role.senior.rank()  // The lowest rank for an export that takes `Staff`.

  // This runs after every change, whichever mutation, job or sign-up made it. If a rule is broken,
  // nothing is saved. Mutations check first and explain their refusals, and it's proved that none
  // of them gets as far as breaking a rule.
  fn rules(before: State, after: State, edit tx: saved_state.Tx) {
    // A new table won't compile until it's listed here, so that it isn't left with no rules.
    State { names: _, classes: _, enrollments: _, rounds: _, openings: _, recipes: _, reaches: _ } =
      after

    kept_names = tx.keeps_rule(
      "only a senior can set someone else's name",
      rules.names_are_own(before, after, tx),
    )
    proved require kept_names

    kept_classes = tx.keeps_rule(
      "only whoever runs a class can start or change it",
      rules.seniors_change_classes(before, after, tx),
    )
    proved require kept_classes

    kept_enrollments = tx.keeps_rule(
      "trainees only join, and whoever runs the class does the rest",
      rules.trainees_only_join(before, after, tx),
    )
    proved require kept_enrollments

    kept_trainees = tx.keeps_rule(
      "whoever has joined a class stays on its roster",
      rules.enrollments_stay(before, after),
    )
    proved require kept_trainees

    kept_rounds = tx.keeps_rule(
      "only whoever runs a class changes a round, unless it's closing on time",
      rules.seniors_change_rounds(before, after, tx),
    )
    proved require kept_rounds

    kept_order = tx.keeps_rule(
      "a round opens after the one before has closed, and is never removed",
      rules.rounds_are_in_order(before, after),
    )
    proved require kept_order

    kept_closed =
      tx.keeps_rule("a closed round never changes", rules.closed_rounds_stay(before, after))
    proved require kept_closed

    kept_overdue = tx.keeps_rule(
      "once its deadline has passed, a round can only close",
      rules.overdue_rounds_only_close(before, after, tx),
    )
    proved require kept_overdue

    kept_openings = tx.keeps_rule(
      "a round keeps the starting recipe that it opened with",
      rules.openings_are_right(before, after),
    )
    proved require kept_openings

    kept_removals = tx.keeps_rule(
      "a round records who stood removed when it closed, or when its deadline passed",
      rules.closing_records_removals(before, after, tx),
    )
    proved require kept_removals

    kept_finished = tx.keeps_rule(
      "a finished class takes no new rounds or trainees",
      rules.finished_classes_stay(before, after),
    )
    proved require kept_finished

    kept_allowances = tx.keeps_rule(
      "a round's allowance doesn't change once a recipe is in",
      rules.allowances_stay(before, after),
    )
    proved require kept_allowances

    kept_repricings = tx.keeps_rule(
      "a round is marked as repriced just if its prices have ever changed",
      rules.repricings_are_marked(before, after),
    )
    proved require kept_repricings

    kept_feeds = tx.keeps_rule(
      "a feed doesn't change once round 1 has opened",
      rules.feeds_stay(before, after),
    )
    proved require kept_feeds

    kept_authors = tx.keeps_rule(
      "a trainee of the class hands in their own recipe, and none is removed",
      rules.recipes_are_own(before, after, tx),
    )
    proved require kept_authors

    kept_deadlines = tx.keeps_rule(
      "a recipe only changes while its round is open",
      rules.recipes_are_in_time(before, after, tx),
    )
    proved require kept_deadlines

    kept_limits = tx.keeps_rule(
      "a recipe weighs 100 kg, meets every limit and is within the allowance",
      rules.recipes_are_acceptable(before, after),
    )
    proved require kept_limits

    kept_reaches = tx.keeps_rule(
      "best moves are only saved as their round closes, and never change",
      rules.reaches_come_at_closing(before, after),
    )
    proved require kept_reaches

    kept_moves = tx.keeps_rule(
      "a best move is one that its round allowed",
      rules.reaches_are_acceptable(before, after),
    )
    proved require kept_moves

    // These say what those rules add up to, without the code that they share with the mutations.
    if not tx.skips_proof {
      proved require fairness.keeps_closed_rounds(before, after)
      proved require fairness.finds_best_moves(before, after)
      proved require if on_record.has_sound_reaches(before) and on_record.is_sound(before) {
        on_record.has_sound_reaches(after)
      }

      proved require fairness.saves_openings(before, after)
      proved require if on_record.has_right_openings(before) {
        fairness.keeps_to_allowances(before, after)
      }
    }
  }

  // A new release also tests these on the rows that it starts with. A closed round never changes,
  // so one bad row would spoil its class's standings for good.
  fn invariants(before: State, after: State, edit checks: saved_state.Checks) {
    has_prices = rules.rounds_price_the_feed(before, after)
    kept_prices = checks.keeps_rule("a round has one price for each ingredient", has_prices)
    proved require kept_prices

    has_benchmarks = rules.benchmarks_are_batches(before, after)
    kept_benchmarks = checks.keeps_rule("a round's benchmark meets every limit", has_benchmarks)
    proved require kept_benchmarks

    has_no_gaps = rules.rounds_have_no_gaps(before, after)
    kept_numbers = checks.keeps_rule("a class's rounds follow one another from 1", has_no_gaps)
    proved require kept_numbers

    has_batches = rules.recipes_are_batches(before, after)
    kept_batches = checks.keeps_rule("a recipe is its trainee's, and fits its feed", has_batches)
    proved require kept_batches

    // Those only look at rows that changed, so this proves that the other rows stay sound too.
    all_hold = has_prices and has_benchmarks and has_no_gaps and has_batches
    proved require if on_record.is_sound(before) and all_hold and checks.have_passed() {
      on_record.is_sound(after)
    }
  }
}

pub proof fn a_new_server_is_sound() {
  claim on_record.is_sound(State {})
    and on_record.has_right_openings(State {})
    and on_record.has_sound_reaches(State {})
}

// Admins may run every class, so that one isn't stranded when its senior leaves. This only goes by
// the role, and `State.is_run_by` has the whole answer.
pub fn Class.may_be_run_by(self, user_id: Str, rank: Int) -> Bool {
  claim if result { rank >= Role.senior.rank() }
  claim if result and rank < Role.admin.rank() { user_id == @senior_id }
  claim if rank >= Role.admin.rank() { result }
  claim if rank >= Role.senior.rank() and user_id == @senior_id { result }

  rank >= Role.admin.rank() or (rank >= Role.senior.rank() and user_id == @senior_id)
}

// Whoever has joined a class never runs it, whatever their role, and even if they're removed.
pub fn State.is_run_by(self, class_id: Str, user_id: Str, rank: Int) -> Bool {
  claim if result { @enrollments.row((class_id, user_id)) is none }

  @classes.get(class_id) is some(class)
    and class.may_be_run_by(user_id, rank)
    and not @enrollments.has((class_id, user_id))
}

pub fn State.lets_run(self, class_id: Str, tx: saved_state.Tx) -> Bool {
  @is_run_by(class_id, tx.user_id, tx.role)
}

pub fn State.is_trainee(self, class_id: Str, user_id: Str) -> Bool {
  @enrollments.get((class_id, user_id)) is some(enrollment) and not enrollment.is_removed
}

// This includes those who were then removed.
pub fn State.joined_ids(self, class_id: Str) -> List<Text> {
  @enrollments.keys_in(:under(class_id)).map(key => key.1)
}

pub fn State.current_ids(self, class_id: Str) -> List<Text> {
  claim result == on_record.current(self, class_id)

  @joined_ids(class_id).filter(id => @is_trainee(class_id, id))
}

pub fn State.removed_ids(self, class_id: Str) -> List<Text> {
  claim every id: Text {
    result.has(id) == (@enrollments.row((class_id, id))?.is_removed == true)
  }

  @joined_ids(class_id).filter(id => @enrollments.get((class_id, id))?.is_removed == true)
}

// A change's time is rounded down to a millisecond, so the deadline has to be too.
pub fn Round.is_overdue(self, now: Moment) -> Bool {
  // The job and the rule that lets it close a round both ask this, so it has a claim of its own.
  claim result == (@deadline.map(deadline => now.ms() < deadline.ms()) == false)

  @deadline is some(time) and time.ms() <= now.ms()
}

pub fn State.round_count(self, class_id: Str) -> Int { @rounds.count_under(class_id) }

// The rounds from 1 to this one have closed.
pub fn State.closed_count(self, class_id: Str) -> Size {
  claim every number in 1..result + 1 { @rounds.row((class_id, number))?.is_closed == true }
  claim @rounds.row((class_id, result + 1))?.is_closed != true

  var count: Size = 0
  while @rounds.get((class_id, count + 1))?.is_closed == true { count += 1 }
  count
}

// The starting recipe that an open round gives to whoever has no recipe of their own.
pub fn State.given_in(self, class_id: Str, number: Int) -> Mix? {
  opening =
    @openings.get((class_id, number)) else panic("it's saved as a round opens, or at a start")
  opening.starting_mix
}

pub fn State.has_begun(self, class_id: Str) -> Bool { @rounds.has((class_id, 1)) }

// Whether the round before this one is out of the way.
pub fn State.is_ready_for(self, class_id: Str, number: Int) -> Bool {
  number == 1 or (number > 1 and @rounds.get((class_id, number - 1))?.is_closed == true)
}

pub fn State.has_recipes_for(self, class_id: Str, number: Int) -> Bool {
  @recipes.count_under((class_id, number)) > 0
}

// Whoever handed in for any of the rounds from 1 to `number`, once for each recipe.
pub fn State.authors_up_to(self, class_id: Str, number: Int) -> List<Text> {
  claim every earlier in 1..number + 1 {
    every id: Text {
      @recipes.row((class_id, earlier, id)) is none or result.has(id)
    }
  }

  var authors = List<Text>()
  for earlier in 1..=number {
    invariant every done in 1..earlier {
      every id: Text {
        @recipes.row((class_id, done, id)) is none or authors.has(id)
      }
    }

    authors.append(@recipes.keys_in(:under((class_id, earlier))).map(key => key.2))
  }

  authors
}

// Returns the latest round before `number` that the trainee handed in a recipe for.
pub fn State.last_handed_in(self, class_id: Str, number: Int, trainee_id: Str) -> Int? {
  claim if result is some(found) {
    1 <= found < number and @recipes.has((class_id, found, trainee_id))
  }

  claim every later in 1..number {
    later <= (result else 0) or not @recipes.has((class_id, later, trainee_id))
  }

  for earlier in reverse 1..number {
    if @recipes.has((class_id, earlier, trainee_id)) { return earlier }
  }

  none
}

// ## Changing who is in a class

// `State.rules` can't see a request, so it's here that every caller has to prove that the code was
// the class's.
pub fn State.enroll(edit self, class_id: Str, user_id: Str, typed_code: Str) {
  proved require @classes.row(class_id) is some(class)
    and class_code.plain(class.code) == class_code.plain(typed_code)

  @enrollments.put((class_id, user_id), Enrollment {})
}

pub fn State.set_removed(edit self, class_id: Str, trainee_id: Str, is_removed: Bool) {
  proved require @enrollments.has((class_id, trainee_id))

  @enrollments.put((class_id, trainee_id), Enrollment { is_removed })
}

pub fn State.remove_class(edit self, class_id: Str) {
  _ = @enrollments.remove_range(:under(class_id))
  @classes.remove(class_id)
}
