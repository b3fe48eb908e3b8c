// The proofs only cover the exports that they name, so this fails when there's a new one.
import server/scenarios { served_routes }
import ./main { play }

// privacy.stet has the queries, and privacy_of_changes.stet has the mutations.
const proved_exports = """
  classes/mine classes/overview recipes/bench results/standings results/debrief roster/get
  results/last_best_move rounds/list rounds/preview rounds/forecast class_record/download
  classes/start classes/set_feed classes/rename classes/set_finished classes/delete roster/join
  roster/replace_code roster/set_removed rounds/open rounds/correct rounds/close recipes/hand_in
  """

// These are about accounts, and access.tests tries them for leaks.
const other_modules: [Str] = ["account", "people", "reset"]

test "every export about classes is in the proofs of privacy" with scenarios {
  play(() => {
    exports = served_routes().filter_map(((_, path)) => {
      name = try path.strip_prefix("/_calls/")
      if name.has('/') and not other_modules.has(name.cut('/').0) { Text(name) } else { none }
    })

    expect exports.sorted() == proved_exports.words().list().map(name => Text(name)).sorted()
  })
}
