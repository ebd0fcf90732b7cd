import test_tabs { css, open_tab }
import server/scenarios
import ./helpers { play }

// `stet eval src/main.stet` runs its lines in this, though no test calls it. eval only looks for a
// scene among this file's own functions, and otherwise starts a server that has no cook.
fn play_for_eval(scene: fn()) { play(scene) }

test "with no settings the server starts, and says how to add a cook" with scenarios, test_tabs {
  scenarios.run(main, () => {
    expect open_tab("/").has_text(css("body"), "This household has no cook yet.")
  })
}
