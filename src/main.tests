// Scenes run the real main on a simulated network, disk and clock.
import server/scenarios
import ./helpers { as_captain, joined }  // so that stet eval has them

// Starts the server and runs a scene. Put any settings that the server needs here, as in "LIMIT=5".
pub fn play(scene: fn()) {
  settings: [Str] = [
    "ADMIN_EMAIL=captain@example.com",
    "ADMIN_PASSWORD=a-password",
    "SMTP={scenarios.mail_relay_address("smtp")}",
    "MAIL_FROM=app@example.com",
    "SITE_URL=https://app.example",
  ]

  scenarios.run(main_or_earlier_release, settings: settings, scene)
}

// `upgrades.upgrade` runs the earlier release once, as a command.
fn main_or_earlier_release() -> u8 {
  leaver_id = Env.get("EARLIER_RELEASE_REMOVES") else return main()
  upgrades.leave_earlier_data(leaver_id) catch _ { return 1 }
  0
}
