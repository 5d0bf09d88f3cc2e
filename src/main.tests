// Scenes run the real main on a simulated network, disk and clock.
import server/scenarios
import server/scenarios { kill, start }
import ./helpers/band { joined }  // so that stet eval has it

// Starts the server and runs a scene.
pub fn play(scene: fn()) {
  play_with_tool(() => {}, scene)
}

// The scene can run `tool` on the server's machine, by `run_command("", program: "tool")`.
pub fn play_with_tool(tool: concurrent fn(), scene: fn()) {
  settings: [Str] = [
    "ADMIN_EMAIL=arranger@example.com",
    "ADMIN_PASSWORD=a-password",
    "SMTP={scenarios.mail_relay_address("smtp")}",
    "MAIL_FROM=app@example.com",
    "SITE_URL=https://app.example",
  ]

  scenarios.run(
    main,
    settings: settings,
    other_programs: _ => {
      tool()
      0
    },
    scene,
  )
}

// Kills the server, and starts it on what it had saved.
pub fn restart() {
  kill()
  start([])
}
