// Scenes run the real main on a simulated network, disk and clock.
import tzdata
import server/scenarios
import ./workshop { open_workshop }  // so that stet eval has it

// These are here so that stet eval has them.

// Starts the server and runs a scene. Put any settings that the server needs here, as in "LIMIT=5".
pub fn play(scene: fn()) { play_in("UTC", scene) }

pub fn play_in(zone: Str, scene: fn()) {
  settings: [Str] = [
    "ADMIN_EMAIL=admin@example.com",
    "ADMIN_PASSWORD=a-password",
    "SMTP={scenarios.mail_relay_address("smtp")}",
    "MAIL_FROM=app@example.com",
    "SITE_URL=https://app.example",
    "TZ={zone}",
  ]

  rules = tzdata.tzif(zone) else panic("there's no such zone")
  scenarios.run(main, settings: settings, files: [("/usr/share/zoneinfo/{zone}", rules)], scene)
}
