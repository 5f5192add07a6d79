// Sets up the admin from ADMIN_NAME and ADMIN_PASSWORD, as the server starts.
import settings
import server/account
import server/members
import server/rules
import ./roles
import ./state { database }

// Adds the admin, or replaces their password if it differs. This fails if a new password can't be
// saved, since the server mustn't then go on accepting the old one.
pub fn set_up() {
  members.add_admin_from_env("ADMIN_NAME", "ADMIN_PASSWORD", database, role: roles.admin)
  name = settings.text("ADMIN_NAME") else return
  admin = database.members().any_by_name(name) else return
  if admin.role != roles.admin { return }

  changed = hash_if_changed(database.state().admin_hashes.get(admin.id)) catch refusal {
    if refusal.cause is not :setting { fail refusal }
    Log.line("the admin's password wasn't changed: {refusal}")
    return
  }

  hash = changed else return
  secret = settings.secret("ADMIN_PASSWORD") else panic("it was just hashed")
  password = members.hash_password(secret.expose(), database)
  database.change(rules.no_caller(), (state, tx) => {
    members.set_password(edit tx, admin.id, password, members.allowed_by_app(), database)
    state.admin_hashes.put(admin.id, hash)
    tx.allow_when_full()
  })

  Log.line("the admin's password is now ADMIN_PASSWORD, and any earlier tokens have ended")
}

// With no hash to compare it with, the password has to count as changed, in case the old one
// leaked.
fn hash_if_changed(last: Text?) -> Text? {
  match last {
    some(hash) =>
      account.hash_env_password_if_changed("ADMIN_PASSWORD", account.PasswordRules {}, hash)
    none => account.hash_env_password("ADMIN_PASSWORD", account.PasswordRules {})
  }
}
