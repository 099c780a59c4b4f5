stet 55 sha384:26ddffcae810c9e652173bd82c143449b901fbec22662ef3d37be99e9c436ea6b13803723d2f2c6d0cbd96cded67af8a

// All that this program may access. If its code needs more, stet check says what to add.
limits src/main.stet
  may listen on ($HOST or 127.0.0.1):($PORT or 8080)
  may read $BACKUP_SENT
  // `including` lets an operator link a subfolder to another disk, which they name in MORE_DATA.
  may edit ($DATA or data) including $MORE_DATA
  nobody may use saved_state.Tx.skip_proof
  // A read of the plan waits for the changes that are being saved, so both go through `stored_plan`.
  only src/api/stored_plan, src/api/clock_check may use src/state.State.advance_to
  only src/api/stored_plan, src/api/queue, src/api/routes may use saved_state.Database.state
  // An admin always remains, so an account only ends where that's checked.
  only src/api/accounts may use members.remove_account
  nobody may use members.delete_account, members.disable, members.set_role
