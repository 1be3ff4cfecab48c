stet 55 sha384:26ddffcae810c9e652173bd82c143449b901fbec22662ef3d37be99e9c436ea6b13803723d2f2c6d0cbd96cded67af8a

// All that this program may access. If its code needs more, stet check says what to add.
limits src/main.stet
  may read args, $BACKUP_SENT
  may connect to $--socket
  may listen on $--socket
  may edit $--data
  may run $--send *, $--read *
  only src/sender, src/reader may use programs
  only src/dispatch may use src/sender.Sender.send
  nobody may use saved_state.Tx.skip_proof

limits test/stalls.stet
  only test/stalls may use programs
