stet 55 sha384:26ddffcae810c9e652173bd82c143449b901fbec22662ef3d37be99e9c436ea6b13803723d2f2c6d0cbd96cded67af8a

// All that this program may access. If its code needs more, stet check says what to add.
limits src/main.stet
  may listen on ($HOST or 127.0.0.1):($PORT or 8080)
  may connect to $DATABASE_URL

  // One file says which rows a statement can reach. Plain SQL can reach any.
  only src/access may use server/tables
  only src/books may use db.unchecked

  // The library has many more ways to add, rename or take over an account. Before you allow another,
  // say in src/main.stet who may call it.
  nobody may use server/members except members.add_admin_from_env, members.add_account, members.allowed_by_app, members.set_role, members.disable, members.enable, members.login_in, members.log_in, members.log_out, members.new_password
  nobody may use server/backend except backend.hash_password
