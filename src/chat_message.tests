// The messages that are copied for the family's chat.
import test_tabs
import server/scenarios { wait }
import ./helpers { confirming, family, play, tick }

with scenarios, test_tabs

test "the cook copies a reminder, and later the tins, for the family's chat" {
  play(() => {
    home = family()
    tick(home.isha, "Isha", ["Poha"])
    tick(home.rohan, "Rohan", ["Poha", "Pulao"])
    tab = home.cook.open_tab("/")
    tab.click("Copy for the family chat")
    expect tab.copied() == """
      On offer for Tuesday, 2 March: Poha, Thepla, Pulao and Sandwich.
      Still to tick: Dadi and Kabir.
      """

    home.cook.send(confirming(home.cook, ["Poha", "Pulao"]))
    wait(3s)
    tab.click("Copy for the family chat")
    expect tab.copied() == """
      Tiffins for Tuesday, 2 March
      Dadi: Not covered
      Isha: Poha
      Kabir: Not covered
      Rohan: Poha and Pulao
      """
  })
}
