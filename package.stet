stet 55 sha384:26ddffcae810c9e652173bd82c143449b901fbec22662ef3d37be99e9c436ea6b13803723d2f2c6d0cbd96cded67af8a

// All that this program may access. If its code needs more, stet check says what to add.
limits src/main.stet
  may listen on ($HOST or 127.0.0.1):($PORT or 8080)
  may connect to $DATABASE_URL

  // One file says which rows a statement can reach. Plain SQL could reach any.
  only src/access may use server/tables, other opt-outs
  nobody may use db.unchecked

  // These reach rivals' ended blocks, and the grants of their licences.
  only src/grants may use src/access.grants, src/access.blocks_under
  only src/grants may use src/access.rivals_blocks, src/access.rivals_blocks_granted_after

  // Licences and blocks are saved only where their rules are proved.
  only src/register may use db_group.update, db_group.update_several, db_group.update_each
