// Scenes run the real main on a simulated network, disk and clock. `stet eval` looks here for how
// to start one, and every other helper that tests share is in testing/.
import server/scenarios { kill, start }
import ./testing/accounts { invited }                            // so that stet eval has it
import ./testing/actions { spoil }                               // so that stet eval has it
import ./testing/sample_shop { cabinet_in, open_shop, part_in }  // so that stet eval has them

// Starts the server and runs a scene.
pub fn play(scene: fn()) { scenarios.run(main, settings: scene_settings(), scene) }

// These add the foreman, Flo, and send mail to a fake relay.
pub fn scene_settings() -> List<Text> {
  [
    "ADMIN_EMAIL=foreman@example.com",
    "ADMIN_PASSWORD=a-password",
    "ADMIN_NAME=Flo",
    "SMTP={scenarios.mail_relay_address("smtp")}",
    "MAIL_FROM=app@example.com",
    "SITE_URL=https://app.example",
  ]
}

// Kills the server, and starts it again on what it had saved.
pub fn restart() {
  kill()
  start([])
}
