// All that more than one .tests file uses. No other .tests file has anything that's `pub`.
import calls { Edit, ExportCall, Seen }
import test_tabs { BrowserTab, css }
import time
import time { Date }
import server/scenarios
import server/scenarios {
  Checkpoint, TestClient, anonymous, as_user, becomes_true, checkpoint, kill, last_as_reply, start,
}
import ../share/lunch { Dish, DishName, Lunch, StandIn }
import ../share/taste { Mark }
import ./account
import ./days { Vote }
import ./household { Details, Member }
import ./kitchen
import ./main
import ./menus
import ./offers
import ./people
import ./reset
import ./state { PersonName }
import ./tastes
import ./ticks { TickBox }

// ## The server and its clock

pub fn scene_settings() -> List<Text> {
  [
    "ADMIN_EMAIL=cook@example.com",
    "ADMIN_PASSWORD=a-password",
    "SMTP={scenarios.mail_relay_address("smtp")}",
    "MAIL_FROM=app@example.com",
    "SITE_URL=https://app.example",
  ]
}

// Runs a scene against the real main, on a simulated network, disk and clock.
pub fn play(scene: fn()) {
  scenarios.run(main.main, settings: scene_settings().map(it => it[..]), scene)
}

pub fn restart() {
  kill()
  start([])
}

// A scene starts on this Monday, at half past two in the afternoon in Mumbai.
pub const monday = Date { year: 2027, month: 3, day: 1 }
pub const tuesday = Date { year: 2027, month: 3, day: 2 }

pub fn march(day: Int) -> Date { Date.of(2027, 3, day) else panic("March has no such day") }

pub fn moment(text: Str) -> Moment { time.parse(text) else panic("that isn't a time") }

// ## Accounts and invitations

// The settings in `play` add the cook, who is `signed_in("cook")`.
pub fn signed_in(name: Str) -> TestClient {
  signing_in = Server.account.sign_in("{name}@example.com", "a-password")
  as_user(name).with_login(anonymous().post_call(signing_in))
}

pub fn sign_in_by_form(tab: BrowserTab, name: Str, password: Str) {
  tab.type("Email", "{name}@example.com")
  tab.type("Password", password)
  tab.click("Sign in")
}

// Returns the code in the newest mail to them, which starts with a link that ends in it.
pub fn mailed_code(name: Str, since: Checkpoint) -> Text {
  to_them: Text = "MAIL {name.lower_ascii()}@example.com"
  expect becomes_true(20s, () => not since.outgoing_calls(to_them).is_empty())
  line = copy last_as_reply(since.outgoing_calls(to_them)).body.lines()[0]
  Text(line.cut('#').1 else line)
}

// Returns the code in their link. Their address starts with `mailbox`, or else with their name.
pub fn invite(cook: TestClient, name: Str, mailbox: Str? = none) -> Text {
  (to, since) = ((mailbox else name).lower_ascii(), checkpoint())
  cook.send(Server.people.invite(name, "{to}@example.com"))
  mailed_code(to, since)
}

// This tries the link by choosing a password, so one that works is used up.
pub fn link_works(code: Str) -> Bool {
  anonymous().send(Server.reset.set_password(code, "a-password")) catch e {
    expect e.message == "This link has been used or has expired."
    return false
  }

  true
}

// Returns someone who has accepted the cook's invitation, and their account's id.
pub fn invited(name: Str) -> (TestClient, Text) {
  cook = signed_in("cook")
  anonymous().send(Server.reset.set_password(invite(cook, name), "a-password"))
  (signed_in(name), member_named(cook, name).id)
}

// ## The household

pub data Family { cook: TestClient, rohan: TestClient, isha: TestClient }

// Tuesday's dishes are on offer. Dadi and Kabir have no accounts, and Rohan ticks for them.
pub fn family() -> Family {
  (cook, (rohan, rohan_id), (isha, _)) = (offer_dishes(), invited("Rohan"), invited("Isha"))
  _ = cook.send(Server.household.add_dependant("Dadi", rohan_id))
  _ = cook.send(Server.household.add_dependant("Kabir", rohan_id))
  Family { cook, rohan, isha }
}

// Within 45 minutes, Poha and Sandwich cover everyone but Dadi. Adding her Thepla would take 50.
pub fn family_that_ticked() -> Family {
  home = family()
  tick(home.rohan, "Dadi", ["Thepla"])
  tick(home.isha, "Isha", ["Poha", "Sandwich"])
  tick(home.rohan, "Kabir", ["Sandwich"])
  tick(home.rohan, "Rohan", ["Poha", "Pulao"])
  home
}

pub fn member_named(client: TestClient, name: Str) -> Member {
  members = client.send(Server.household.everyone())
  copy (members.first_where(member => member.details.name == name) else panic("not listed"))
}

pub fn names(client: TestClient) -> List<Text> {
  client.send(Server.household.everyone()).map(member => "{member.details.name}")
}

pub fn rename(client: TestClient, from: Str, to: PersonName, takes_tiffin: Bool = true) {
  member = member_named(client, from)
  change = Edit.of(member.details, Details { name: to, takes_tiffin })
  _ = client.send(Server.household.update(member.id, change))
}

// Gives the days of the month that they skip.
pub fn skipped(client: TestClient, person: Str) -> List<Int> {
  member_named(client, person).skipped.map(date => Int(date.day))
}

// Reads back what the page asks before a cook goes.
pub fn question(tab: BrowserTab) -> List<Text> { tab.texts(css(".step-down h2, .step-down p")) }

// ## Offers and ticks

// Offers four dishes with 45 minutes to cook, and returns the cook.
pub fn offer_dishes(date: Date = tuesday) -> TestClient {
  cook = signed_in("cook")
  cook.send(Server.offers.start(date, 45))
  for (name, minutes) in [("Poha", 15), ("Thepla", 25), ("Pulao", 30), ("Sandwich", 10)] {
    cook.send(Server.offers.add_dish(date, name, minutes))
  }

  cook
}

pub fn vote(client: TestClient, date: Date = tuesday) -> Vote {
  :voting(found) = client.send(Server.days.day(date)).stage else panic("that day isn't open")
  found
}

pub fn eater_names(client: TestClient, date: Date = tuesday) -> List<Text> {
  vote(client, date).eaters.map(eater => eater.name)
}

pub fn dish_named(client: TestClient, name: Str, date: Date = tuesday) -> Dish {
  copy (vote(client, date).dishes.first_where(dish => dish.name == name) else panic("not offered"))
}

pub fn expect_changes_refused(client: TestClient, reason: Str, poha: Dish) {
  expect client.send(Server.offers.add_dish(tuesday, "Upma", 15)) fails e and e.message == reason
  expect client.send(Server.offers.set_minutes(tuesday, Edit.of(45, 5))) fails e
    and e.message == reason
  expect client.send(Server.offers.set_dish_minutes(tuesday, poha.id, Edit.of(15, 5))) fails e
    and e.message == reason
  expect client.send(Server.offers.remove_dish(tuesday, Seen.of(poha))) fails e
    and e.message == reason
}

pub fn box_for(client: TestClient, person: Str, dish: Str, date: Date = tuesday) -> TickBox {
  person_id = member_named(client, person).id
  TickBox { date, person_id, dish_id: dish_named(client, dish, date).id }
}

pub fn tick(client: TestClient, person: Str, dishes: [Str], date: Date = tuesday) {
  for dish in dishes {
    client.send(Server.ticks.set(box_for(client, person, dish, date), true))
  }
}

pub fn suggested(client: TestClient, date: Date) -> Text {
  best = vote(client, date).suggestion
  "{menus.title(best.dishes)} covers {best.covered}, not {best.uncovered.map(it => it.name).join(", ")}"
}

// ## Tastes

// With no kind, this clears whichever mark the name has.
pub fn mark(client: TestClient, person: Str, name: DishName, kind: Mark?) {
  id = member_named(client, person).id
  if kind is some(given) {
    client.send(Server.tastes.set(id, name, given))
  } else {
    for shown in Mark.all { client.send(Server.tastes.clear(id, name, shown)) }
  }
}

pub fn list_of(client: TestClient, person: Str) -> List<Text> {
  member_named(client, person).tastes.map(taste => "{taste.name}: {taste.mark.name}")
}

pub fn marks_of(client: TestClient, person: Str, dishes: [Str]) -> List<Mark?> {
  tastes = member_named(client, person).tastes
  dishes.map(dish => tastes.first_where(taste => taste.name.equals_no_case_ascii(dish))?.mark)
}

pub const list_is_full = "A list can have up to 50 dishes. Clear one first."

pub fn fill_list(client: TestClient, person: Str, size: Int) {
  id = member_named(client, person).id
  for number in 1..=size { client.send(Server.tastes.set(id, "Dal {number}", :usually)) }
}

pub fn edit_tastes(client: TestClient, person: Str) -> BrowserTab {
  tab = client.open_tab("/household")
  tab.click("Options for {person}")
  tab.click("Edit tastes")
  tab
}

pub fn field_for(kind: Mark) -> Str {
  if kind is :never { "Never" } else { "Usually" }
}

pub fn enter(tab: BrowserTab, field: Str, name: Str) {
  tab.type(field, name)
  tab.press_in(field, "enter")
}

pub fn start_correcting(tab: BrowserTab, name: Str) { tab.click(css(".chip *", text: name)) }

// ## Confirming

// What the cook would be shown for this menu now.
pub fn preview(client: TestClient, menu: [Str], date: Date = tuesday) -> Lunch {
  Lunch(menu.map(name => dish_named(client, name, date)), vote(client, date).eaters)
}

pub fn confirming(client: TestClient, menu: [Str], date: Date = tuesday) -> ExportCall<()> {
  Server.kitchen.confirm(date, Seen.of(preview(client, menu, date)))
}

pub fn from_menu(client: TestClient, name: Str) -> StandIn { :dish(dish_named(client, name)) }

// Confirms Poha and Sandwich for Tuesday, with this in Dadi's tin.
pub fn confirming_with(cook: TestClient, stand_in: StandIn?) -> ExportCall<()> {
  shown = preview(cook, ["Poha", "Sandwich"])
    .with_stand_ins(tin => if tin.name == "Dadi" { stand_in } else { none })
  Server.kitchen.confirm(tuesday, Seen.of(shown))
}

pub fn confirmed_lunch(client: TestClient) -> Lunch? {
  if client.send(Server.days.day(tuesday)).stage is :confirmed(found) { found.lunch } else { none }
}

pub fn review(cook: TestClient, button: Str = "Review and confirm") -> BrowserTab {
  tab = cook.open_tab("/")
  tab.click(button)
  tab
}

// Reads back the option that's chosen for this person.
pub fn shown_for(tab: BrowserTab, name: Str) -> Text {
  tab.texts(css("option[value='{tab.value("Stand-in for {name}")}']"))[0]
}

pub fn take_from_shelf(tab: BrowserTab, name: Str, item: Str) {
  tab.type("Stand-in for {name}", "Something from the shelf")
  tab.type("From the shelf for {name}", item)
}

// Reads back each drawn tin, as its owner's name and then its tiers.
pub fn drawn_tins(tab: BrowserTab) -> List<Text> {
  List.filled_by(tab.count(css(".tin")), i => {
    tab.texts(css(".tin:nth-child({i + 1}) h3, .tin:nth-child({i + 1}) .tier b")).join(" ")
  })
}

// Reads back each person's row in Past lunches.
pub fn tallies_shown(tab: BrowserTab) -> List<Text> {
  tab.texts(css(".tallies b, .tallies small")).chunks(4).map(row => row.join(" | "))
}
