stet 55 sha384:26ddffcae810c9e652173bd82c143449b901fbec22662ef3d37be99e9c436ea6b13803723d2f2c6d0cbd96cded67af8a

// All that this program may access. If its code needs more, stet check says what to add.
limits src/main.stet
  may listen on $--listen
  may read $BACKUP_SENT, $--cert, $--key
  may edit $--data, data
  only src/commands may use src/queries.stet, src/state.State.merge, src/state.State.split
  only src/commands may use src/state.State.mark_fixed, src/state.State.mark_open
  only src/commands may use src/state.State.add_rule, src/state.State.remove_rule
  only src/queries may use src/state.State.outline, src/state.State.examples_of
  nobody may use saved_state.Tx.skip_proof
