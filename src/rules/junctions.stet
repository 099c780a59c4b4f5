// How a junction may change.
part of state

inline fn check_junctions(before: State, after: State, edit tx: Tx) {
  junctions_stay =
    after.junctions.all_changes(before.junctions, (_, _, becomes) => becomes is not none)
  kept_junctions_stay = tx.keeps_rule("a junction is never deleted", junctions_stay)
  proved require kept_junctions_stay

  // This isn't in the junction's type, because one that was saved with none still has to open.
  streets_clear = after.junctions.all_changes(before.junctions, (_, _, becomes) => {
    entered = becomes else return true
    entered.corridor.clearance > 0 and entered.cross.clearance > 0
  })

  kept_streets_clear = tx.keeps_rule("a clearance follows each green", streets_clear)
  proved require kept_streets_clear

  present = after.time_at(tx.now)
  lights_stay = after.junctions.all_changes(
    before.junctions,
    (name, _, _) => keeps_lights(before, after, name, present),
  )
  kept_lights_stay = tx.keeps_rule("a cycle that has begun keeps its lights", lights_stay)
  proved require kept_lights_stay

  walks_stay = after.junctions.all_changes(before.junctions, (_, was, becomes) => {
    (some(earlier), some(later)) = (was, becomes) else return true
    later.hold_at(present)?.walk == earlier.hold_at(present)?.walk
  })

  kept_walks_stay = tx.keeps_rule("a hold keeps the walk that it began with", walks_stay)
  proved require kept_walks_stay

  holds_end = after.junctions.all_changes(before.junctions, (_, was, becomes) => {
    (some(earlier), some(later)) = (was, becomes) else return true
    hold = earlier.hold_at(present) else return true
    later.hold_at(present) is some(kept) and kept.green_ends() <= hold.green_ends()
  })

  kept_holds_end = tx.keeps_rule("a hold's green is never made to end later", holds_end)
  proved require kept_holds_end
}
