import test_tabs { css, open_tab }
import server/scenarios
import ./helpers { play, signed_in }  // so that stet eval has them

test "with no settings the server starts, and says how to add a cook" with scenarios, test_tabs {
  scenarios.run(main, () => {
    expect open_tab("/").has_text(css("body"), "This household has no cook yet.")
  })
}
