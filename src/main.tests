// Scenes run the real main on a simulated network, disk and clock.
import server/scenarios
import ./account { joined }  // so that stet eval has it

// Starts the server and runs a scene.
pub fn play(scene: fn()) { play_on(main, scene) }

// A request may hold 1 MB here and not 256, so that a scene can reach the limit.
pub fn serve_with_little_memory() -> u8 {
  serve(http.Config { ..routes.config(), memory: 1 << 20 }) catch _ { return 1 }
  0
}

// Put any settings that the server needs here, as in "LIMIT=5".
pub fn play_on(program: concurrent fn() -> u8, files: [(Str, [u8])] = [], scene: fn()) {
  settings: [Str] = [
    "ADMIN_EMAIL=chair@example.com",
    "ADMIN_PASSWORD=a-password",
    "SMTP={scenarios.mail_relay_address("smtp")}",
    "MAIL_FROM=app@example.com",
    "SITE_URL=https://app.example",
  ]

  scenarios.run(program, settings: settings, files: files, scene)
}
