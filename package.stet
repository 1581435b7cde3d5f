stet 55 sha384:26ddffcae810c9e652173bd82c143449b901fbec22662ef3d37be99e9c436ea6b13803723d2f2c6d0cbd96cded67af8a

// All that this program may access.
limits src/main.stet
  may listen on ($HOST or 127.0.0.1):($PORT or 8080)
  may read $BACKUP_SENT
  // `including` lets an operator link a subfolder to another disk, which they name in MORE_DATA.
  may edit ($DATA or data) including $MORE_DATA

  // A change that skipped the proof would be free to break the rules in state_rules.stet.
  nobody may use saved_state.Tx.skip_proof

  // A GET that read the store for itself would be outside the proof in privacy.stet.
  only src/privacy may use saved_state.Database.read, saved_state.Database.state

  // The library deletes an account whatever it supervises, so only a method of State may ask it to.
  only src/state may use members.remove_account, members.delete_account

  // No other module can put the server's copy of SUPERVISOR_KEY in a reply, a log or a row.
  only src/supervisor_key may use settings.Secret.expose
