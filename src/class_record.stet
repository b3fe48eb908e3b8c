// How each trainee did in each round, as a file for a spreadsheet.
import calls
import csv
import error
import unicode
import extra/text_order
import server/backend { User }
import server/members { Members }
import server/saved_state
import ../share/feed { Feed, Money }
import ../share/mix { cost_of, Mix }
import ./access { Viewer }
import ./account
import ./history { History }
import ./ledger_proof { are_on_record, are_ranked, ranks_agree, settles_up_to }
import ./on_record
import ./privacy
import ./results { is_score_of, Books, Score }
import ./state { database, State }

// Like the roster, this reads the addresses after the state, and claims to send just the reply or
// the refusal that privacy.stet proves things about.
export query download(user: User, id: Text) -> Text {
  claim if succeeds { csv.is_formula_free(result) }
  claim if succeeds {
    any saved_state.Database<State>.state() returned db {
      any saved_state.Database<State>.members() returned accounts {
        privacy.is_reply_to(user, db, :download(id, accounts), :download(result))
      }
    }
  }

  claim if fails failure {
    any saved_state.Database<State>.state() returned db {
      any saved_state.Database<State>.members() returned accounts {
        privacy.is_reply_to(user, db, :download(id, accounts), match failure {
          calls.CallError(refusal) => :refused(refusal)
          error.Error(fault) => :failed(fault)
        })
      }
    }
  }

  file_for(user, database.state(), database.members(), id)
}

pub fn file_for(user: User, db: State, accounts: Members, id: Str) -> Text {
  viewer = access.viewer(db, user, id)
  to_csv(viewer.class.feed, db.round_count(id), trainees_for(db, accounts, viewer))
}

// ## What the viewer is told

// `turns` has one for each round that has opened.
pub data Trainee { id: Text, name: Text, email: Text?, turns: List<Turn> }

// While a round is open there's no score, and only a recipe's author has its mix, cost and note.
pub data Turn { is_handed_in: Bool, mix: Mix?, cost: Money?, score: Score?, note: Text }

pub fn trainees_for(db: State, accounts: Members, viewer: Viewer) -> List<Trainee> {
  spec class_id = viewer.class_id

  claim result.map(it => it.id) == on_record.current(db, class_id)
  claim every it in result {
    it.name == account.name_of(db, it.id)
      and it.turns.size == db.round_count(class_id)
      and every i, turn in it.turns { turn.is_right(db, viewer, i + 1, it.id) }
  }

  history = History(db, viewer)
  books = Books(history)
  prove every i in 0..books.rounds.size { are_on_record(db, class_id, i + 1, books.rounds[i]) } by {
    settles_up_to(db, class_id, history.closed, books.rounds, i)
  }

  prove every i, settled in books.rounds { are_ranked(db, class_id, i + 1, settled) } by {
    ranks_agree(db, class_id, i + 1, settled)
  }

  round_count = db.round_count(viewer.class_id)
  List.filled_by(books.trainee_ids.size, position => {
    id = books.trainee_ids[position]
    Trainee {
      id,
      name: account.name_of(db, id),
      email: viewer.email_of(accounts, id),
      turns: List.filled_by(round_count, i => turn_in(db, viewer, books, i + 1, position)),
    }
  })
}

// A closed round's figures have the same definitions as those of the standings.
spec fn Turn.is_right(self, db: State, viewer: Viewer, number: Int, trainee_id: Str) -> Bool {
  class_id = viewer.class_id
  saved = on_record.recipe(db, class_id, number, trainee_id)
  if @is_handed_in != (db.recipes.row((class_id, number, trainee_id)) is not none) { return false }
  if number <= db.closed_count(class_id) {
    return @mix == on_record.held_mix(db, class_id, number, trainee_id)
      and @note == (saved?.note else "")
      and @score is some(score)
      and @cost == score.cost
      and is_score_of(db, class_id, number, trainee_id, score)
  }

  round = db.rounds.row((class_id, number)) else return false

  // No round closes after an open one, but this doesn't need to assume that.
  is_shown =
    round.is_closed or db.recipes.row((class_id, number, trainee_id))?.owner == viewer.user_id
  own = if is_shown { saved } else { none }
  @mix == own?.mix
    and @note == (own?.note else "")
    and @score is none
    and if own is some(recipe) {
      @cost?.units == on_record.cents_for(recipe.mix, round.terms.prices)
    } else {
      @cost is none
    }
}

fn turn_in(db: State, viewer: Viewer, books: Books, number: Int, position: Int) -> Turn {
  trainee_id = books.trainee_ids[position]
  is_handed_in = db.recipes.has((viewer.class_id, number, trainee_id))
  recipe = access.recipe(db, viewer, number, trainee_id)
  note = recipe?.note else ""
  if number <= books.rounds.size {
    (mix, score) = (books.rounds[number - 1][position].mix, books.score(number, position))
    return Turn { is_handed_in, mix, cost: score.cost, score, note }
  }

  round = db.rounds.get((viewer.class_id, number)) else panic("a class's rounds have no gaps")
  cost = recipe.map(own => cost_of(own.mix, round.terms.prices))
  Turn { is_handed_in, mix: recipe?.mix, cost, score: none, note }
}

// ## The file

fn to_csv(feed: Feed, round_count: Int, trainees: [Trainee]) -> Text {
  claim csv.is_formula_free(result)

  columns = columns_for(feed)
  var sheet = csv.Writer.for_people(',', columns.map(column => column.format))
  sheet.write_row(columns.map(column => column.heading))
  by_name = trainees.sorted_by(trainee => text_order.sort_key(trainee.name))
  for number in 1..=round_count {
    for trainee in by_name { sheet.write_row(cells_for(feed, number, trainee)) }
  }

  sheet.take_text()
}

data Column { heading: Text, format: csv.ColumnFormat }

// In a column of words, text such as 007 isn't read as a number. That protects an ingredient's
// name, and leaves the whole kilograms under it as they are.
fn columns_for(feed: Feed) -> List<Column> {
  figures(["Round"])
    + words(["Trainee", "Email", "Handed in"])
    + words(feed.ingredients.map(ingredient => typed_cell(ingredient.name)))
    + figures(["Cost", "Running cost", "Rank", "Missed"])
    + words(["Search finished", "Note"])
}

fn figures(headings: [Text]) -> List<Column> {
  headings.map(heading => Column { heading, format: :general })
}

fn words(headings: [Text]) -> List<Column> {
  headings.map(heading => Column { heading, format: :words })
}

fn cells_for(feed: Feed, number: Int, trainee: Trainee) -> List<Text> {
  Turn { is_handed_in, mix, cost, score, note } = trainee.turns[number - 1]
  (name, email) = (typed_cell(trainee.name), typed_cell(trainee.email else ""))
  var cells: List<Text> = ["{number}", name, email, yes_or_no(is_handed_in)]
  for i in 0..feed.ingredients.size { cells.push(mix.map(amounts => "{amounts[i]}") else "") }
  cells + [
    money_cell(cost),
    money_cell(score?.running_cost),
    score.map(it => "{it.rank}") else "",
    money_cell(score?.shortfall?.missed),
    score?.shortfall.map(it => yes_or_no(it.is_cheapest)) else "",
    typed_cell(note),
  ]
}

// The writer marks a formula that starts a cell. Some spreadsheets drop blanks and control
// characters first, so this marks one that follows those.
fn typed_cell(text: Str) -> Text {
  var is_after_blank = false
  for c in text.chars {
    if c != ' ' and unicode.is_printable(c) {
      return if is_after_blank and "=+-@＝＋－＠".chars.has(c) { "'{text}" } else { text }
    }

    is_after_blank = true
  }

  text
}

fn money_cell(amount: Money?) -> Text { amount.map(it => "{it}") else "" }

fn yes_or_no(answer: Bool) -> Text {
  if answer { "yes" } else { "no" }
}
