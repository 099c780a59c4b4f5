// What may be lent, and which grants are final.
part of state

inline fn check_grants(before: State, after: State, edit tx: Tx) {
  present = after.time_at(tx.now)
  only_ahead = after.grants.all_changes(before.grants, ((_, cycle_start), _, becomes) => {
    cycle_start > present or (becomes is none and cycle_start < after.oldest_kept())
  })

  kept_only_ahead = tx.keeps_rule("a cycle that has begun keeps its grant", only_ahead)
  proved require kept_only_ahead

  // A change may replace every grant, so this pass also notes the junctions for the next rule.
  var touched = Set<Text>()
  within_lendable = after.grants.all_changes(before.grants, ((name, _), _, becomes) => {
    grant = becomes else return true
    touched.add(name)
    after.junctions.get(name) is some(junction) and grant.seconds <= junction.lendable
  })

  kept_within_lendable =
    tx.keeps_rule("a new grant is within the lendable seconds", within_lendable)
  proved require kept_within_lendable

  _ = after.junctions.all_changes(before.junctions, (name, _, _) => {
    touched.add(name)
    true
  })

  // The proof can't see what's in `touched`, so it's told when that's empty.
  lends_as_before = after.junctions.all_changes(before.junctions, (_, _, _) => false)
    and after.grants.all_changes(before.grants, (_, _, becomes) => becomes is none)
  safe_grants = lends_as_before or after.grants_fit(touched)
  kept_safe_grants =
    tx.keeps_rule("grants are repaid in time and leave every walk whole", safe_grants)
  proved require kept_safe_grants
}

// A Signal only takes loans that are safe, so this enters each junction's grants in a new one.
fn State.grants_fit(self, names: Set<Text>) -> Bool {
  claim if grants_are_safe(self) { result }

  names.all(name => {
    junction = @junctions.get(name) else return true
    @signal(name, junction, through: Int.max_value()) is not none
  })
}
