// Scenes run the real main on a simulated network, disk and clock.
import server/scenarios
import ./account { as_captain, joined }  // so that stet eval has them

// Starts the server and runs a scene. Put any settings that the server needs here, as in "LIMIT=5".
pub fn play(scene: fn()) {
  settings: [Str] = [
    "ADMIN_EMAIL=captain@example.com",
    "ADMIN_PASSWORD=a-password",
    "SMTP={scenarios.mail_relay_address("smtp")}",
    "MAIL_FROM=app@example.com",
    "SITE_URL=https://app.example",
  ]

  scenarios.run(main_or_earlier_release, settings: settings, scene)
}

// Disables an account as earlier releases did, which kept its answers, and then starts this one.
pub fn upgrade_after_removing(member_id: Str) { scenarios.start(["REMOVED_EARLIER={member_id}"]) }

fn main_or_earlier_release() -> u8 {
  if Env.get("REMOVED_EARLIER") is some(id) {
    disable_account(id) catch _ { return 1 }
  }

  main()
}

fn disable_account(id: Str) {
  with saved_state.Store = database.open(state.store_options) {
    database.change(rules.no_caller(), (_, tx) => {
      members.disable(edit tx, id, members.allowed_by_app(), database)
    })
  }
}
