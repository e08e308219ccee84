// Scenes run the real main on a simulated network, disk and clock.
import server/scenarios
import ./account { signed_in }  // so that stet eval has it
import ./backup/main as backup
import ./issue { Issue }
import ./people { invited }  // so that stet eval has it

// Put any settings that the server needs here, as in "LIMIT=5".
fn scene_settings() -> List<Text> {
  [
    "ADMIN_EMAIL=admin@example.com",
    "ADMIN_PASSWORD=a-password",
    "SMTP={scenarios.mail_relay_address("smtp")}",
    "MAIL_FROM=app@example.com",
    "SITE_URL=https://app.example",
  ]
}

// Starts the server and runs a scene.
pub fn play(scene: fn()) {
  scenarios.run(
    main,
    settings: scene_settings().map(it => it[..]),
    other_programs: _ => backup.main(),
    scene,
  )
}

// The same, on issues that an older build saved, which no call could set up now.
pub fn play_on(saved: [Issue], scene: fn()) {
  scenarios.run(
    () => {
      state.save_as_older_build(saved)
      main()
    },
    settings: scene_settings().map(it => it[..]),
    scene,
  )
}
