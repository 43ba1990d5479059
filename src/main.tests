// Scenes run the real main on a simulated network, disk and clock.
import server/scenarios
import ./helpers { as_captain, joined }  // so that stet eval has them

// Starts the server and runs a scene. Put any settings that the server needs here, as in "LIMIT=5".
pub fn play(scene: fn()) {
  settings: [Str] = [
    "ADMIN_EMAIL=captain@example.com",
    "ADMIN_PASSWORD=a-password",
    "SMTP={scenarios.mail_relay_address("smtp")}",
    "MAIL_FROM=app@example.com",
    "SITE_URL=https://app.example",
  ]

  scenarios.run(main_or_earlier_release, settings: settings, scene)
}

// Disables an account as earlier releases did, which kept its answers and invitations, and then
// starts this one.
pub fn upgrade_after_removing(member_id: Str) { scenarios.start(["REMOVED_EARLIER={member_id}"]) }

// Forgets who sent each invitation, which earlier releases didn't save, and then starts this one.
pub fn upgrade_after_inviting() {
  // A setting lasts until it's replaced, and a later start has to be an ordinary one.
  for setting in ["INVITED_EARLIER=yes", "INVITED_EARLIER=no"] { scenarios.start([setting]) }
}

fn main_or_earlier_release() -> u8 {
  if Env.get("INVITED_EARLIER") == "yes" {
    forget_senders() catch _ { return 1 }
  }

  if Env.get("REMOVED_EARLIER") is some(id) {
    disable_account(id) catch _ { return 1 }
  }

  main()
}

fn disable_account(id: Str) {
  with saved_state.Store = database.open(state.store_options) {
    database.change(rules.no_caller(), (db, tx) => {
      drop_senders(edit db)
      members.disable(edit tx, id, members.allowed_by_app(), database)
    })
  }
}

fn forget_senders() {
  with saved_state.Store = database.open(state.store_options) {
    database.change(rules.no_caller(), (db, _) => drop_senders(edit db))
  }
}

fn drop_senders(edit db: state.State) {
  for id in db.invitations.all().keys() { db.invitations.remove(id) }
}
