import server/scenarios { anonymous }
import ./account { signed_in }
import ./calendar { march, tuesday }
import ./main { play }
import ./people { invited }

with scenarios

test "only the cook starts an offer, once, for a day in the coming week" {
  play(() => {
    (cook, starting) = (signed_in("cook"), Server.offers.start(tuesday, 45))
    expect anonymous().send(starting) fails e and e.kind is :signed_out
    expect invited("Rohan").0.send(starting) fails e
      and e.message == "Only the cook can change the dishes or the minutes."
    cook.send(starting)
    expect cook.send(starting) fails e and e.message == "That day's offer has already been started."
    expect cook.send(Server.offers.start(Date { year: 2027, month: 2, day: 28 }, 45)) fails e
      and e.message == "That day has already passed."
    expect cook.send(Server.offers.start(march(8), 45)) fails e
      and e.message == "You can only plan the coming week."
  })
}
