// Sets up the admin from ADMIN_NAME and ADMIN_PASSWORD, as the server starts.
import settings
import server/account
import server/members
import server/rules
import ./roles
import ./state { database }

// Adds the admin, or replaces their password if it differs. This fails if a new password can't be
// saved, since the server mustn't then go on accepting the old one.
pub fn set_up() {
  members.add_admin_from_env("ADMIN_NAME", "ADMIN_PASSWORD", database, role: roles.admin)
  name = settings.text("ADMIN_NAME") else return
  admin = database.members().any_by_name(name) else return
  if admin.role != roles.admin { return }

  last_hash = database.state().admin_hashes.get(admin.id)
  hash_for_next_start = hash_if_new_and_strong(last_hash) else return
  secret = settings.secret("ADMIN_PASSWORD") else panic("it was just hashed")
  hash_for_logins = members.hash_password(secret.expose(), database)
  database.change(rules.no_caller(), (state, tx) => {
    members.set_password(edit tx, admin.id, hash_for_logins, members.allowed_by_app(), database)
    state.admin_hashes.put(admin.id, hash_for_next_start)
    tx.allow_when_full()
  })

  Log.line("the admin's password is now ADMIN_PASSWORD, and any earlier tokens have ended")
}

// Returns a hash of ADMIN_PASSWORD, or none if it's missing, unchanged or too weak. With no hash to
// compare it with, it has to count as changed, in case the old one leaked.
fn hash_if_new_and_strong(last_hash: Text?) -> Text? {
  match last_hash {
    some(hash) =>
      account.hash_env_password_if_changed("ADMIN_PASSWORD", account.PasswordRules {}, hash)
    none => account.hash_env_password("ADMIN_PASSWORD", account.PasswordRules {})
  } catch refusal {
    if refusal.cause is not :setting { fail refusal }
    Log.line("the admin's password wasn't changed: {refusal}")
    none
  }
}
