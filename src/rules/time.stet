// How the saved time moves on.
part of state

inline fn check_time(before: State, after: State, edit tx: Tx) {
  present = after.time_at(tx.now)
  kept_time_order = tx.keeps_rule("time doesn't go back", after.now >= before.now)
  proved require kept_time_order

  believed_until = if before.now == 0 {
    Int.max_value()
  } else {
    before.now + longest_gap.seconds()
  }

  no_leap = after.now <= believed_until or tx.role >= admin_role
  kept_no_leap = tx.keeps_rule("only the admin moves time on by more than 10 days", no_leap)
  proved require kept_no_leap

  // `now` is what the next change is measured from, so each has to save its time there.
  is_timely = (after.now == present and present <= believed_until)
    or (after.junctions.all_changes(before.junctions, (_, _, _) => false)
      and after.departures.all_changes(
        before.departures,
        (_, was, becomes) => after.sweeps(was, becomes),
      ))
  kept_timely = tx.keeps_rule("a change is dated, within 10 days of the last", is_timely)
  proved require kept_timely
}
