// Scenes run the real main on a simulated network, disk and clock.
import server/scenarios
import ./account { joined }                          // so that stet eval has it
import ./reports { spoil }                           // so that stet eval has it
import ./samples { cabinet_in, open_shop, part_in }  // so that stet eval has them
import ./corrections
import ./extras  // so that stet eval has it
import ./entry { Status }
import ./setup

// Starts the server and runs a scene.
pub fn play(scene: fn()) { scenarios.run(main, settings: scene_settings(), scene) }

// Stands in for main, to start on data that already has two kitchens of one name.
pub fn main_on_twins() -> u8 {
  setup.save_twins() catch _ { panic("the twins weren't saved") }
  main()
}

// Stands in for main, to start on an entry from before parts could be corrected. OLD_ENTRY is its
// status, and is blank for a restart.
pub fn main_on_old_log() -> u8 {
  if Status.from_name(Env.get("OLD_ENTRY") else "") is some(status) {
    corrections.save_old_log(status) catch _ { panic("the old log wasn't saved") }
  }

  main()
}

// Put any settings that the server needs here, as in "LIMIT=5".
pub fn scene_settings() -> List<Text> {
  [
    "ADMIN_EMAIL=foreman@example.com",
    "ADMIN_PASSWORD=a-password",
    "ADMIN_NAME=Flo",
    "SMTP={scenarios.mail_relay_address("smtp")}",
    "MAIL_FROM=app@example.com",
    "SITE_URL=https://app.example",
  ]
}
