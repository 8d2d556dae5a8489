stet 55 sha384:26ddffcae810c9e652173bd82c143449b901fbec22662ef3d37be99e9c436ea6b13803723d2f2c6d0cbd96cded67af8a

// All that this program may access. If its code needs more, stet check says what to add.
limits src/main.stet
  may listen on $--listen
  may read $BACKUP_SENT, $--tokens
  may edit $--data

  // Only loading saved data may change the mine without a command.
  only src/snapshot, src/old_snapshots, src/old_commands may use src/mine.Mine.restore_model
  only src/snapshot, src/old_snapshots may use src/mine.Mine.restore_stope
  only src/loading may use src/stope.Stope.restore
  only src/snapshot may use src/mine.Mine.restore_model_change
  only src/snapshot may use src/mine.Mine.restore_revision

  // Only an earlier build's logged commands may change it by other rules.
  only src/old_commands may use src/mine.Mine.stope
  only src/old_commands may use src/stope.Stope.forget_plan_of
  only src/old_commands may use src/stope.Stope.strike_even_if_matched
  only src/points, src/old_snapshots, src/old_commands may use src/points.Points.close_without_limit

  // Only a connection's own Place may take a place, or free one.
  only src/places may use src/places.Places.give
  only src/places may use src/places.Places.free
