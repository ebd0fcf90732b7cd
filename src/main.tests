// Scenes run the real main on a simulated network, disk and clock.
import test_tabs { css, open_tab }
import server/scenarios
import ./account { signed_in }  // so that stet eval has it

pub fn scene_settings() -> List<Text> {
  [
    "ADMIN_EMAIL=cook@example.com",
    "ADMIN_PASSWORD=a-password",
    "SMTP={scenarios.mail_relay_address("smtp")}",
    "MAIL_FROM=app@example.com",
    "SITE_URL=https://app.example",
  ]
}

// Starts the server and runs a scene.
pub fn play(scene: fn()) {
  scenarios.run(main, settings: scene_settings().map(it => it[..]), scene)
}

test "with no settings the server starts, and says how to add a cook" with scenarios, test_tabs {
  scenarios.run(main, () => {
    expect open_tab("/").has_text(css("body"), "This household has no cook yet.")
  })
}
