// What happens when someone starts or stops being a cook.
import sim
import tasks
import test_tabs { css }
import server/scenarios { TestClient, anonymous, becomes_true, checkpoint, kill, start, wait }
import ./account
import ./helpers {
  confirmed_lunch, confirming, eater_names, invite, invited, link_works, mailed_code, march,
  member_named, names, offer_dishes, play, question, rename, restart, signed_in, tick, tuesday,
  vote,
}
import ./household
import ./offers
import ./people
import ./reset
import ./roles { Role }

with scenarios

data Home { meera: TestClient, ramu: TestClient, ramu_id: Text, rohan: TestClient, rohan_id: Text }

// Meera and Ramu are cooks, and Rohan is family. Only Meera takes no tiffin.
fn Home.new() -> Home {
  (meera, (ramu, ramu_id), (rohan, rohan_id)) =
    (signed_in("cook"), invited("Ramu"), invited("Rohan"))
  rename(meera, "Cook", "Meera", takes_tiffin: false)
  meera.send(Server.people.set_role(ramu_id, :cook))
  Home { meera, ramu, ramu_id, rohan, rohan_id }
}

// ## The invitations of a cook who goes

test "a removed cook's invitation lets nobody in, even by a reset or after a restart" {
  play(() => {
    Home { meera, ramu, ramu_id, .. } = Home()
    (vikrams, ishas) = (invite(ramu, "Vikram"), invite(meera, "Isha"))
    restarts = each(true, false)
    if restarts { restart() }
    meera.send(Server.people.set_disabled(ramu_id, true))
    if restarts { restart() }
    expect names(meera) == ["Isha", "Meera", "Ramu", "Rohan"]
    expect not link_works(vikrams)

    wait(11m)  // Until then, nobody who has a link is sent another.
    since = checkpoint()
    anonymous().send(Server.reset.send_link("vikram@example.com"))
    wait(1m)
    expect since.outgoing_calls("MAIL").is_empty()
    expect link_works(ishas)
  })
}

test "an invitation belongs to whoever sent its latest link, and stays withdrawn" {
  play(() => {
    Home { meera, ramu, ramu_id, .. } = Home()
    (vikrams, _, anils) = (invite(ramu, "Vikram"), invite(ramu, "Anil"), invite(meera, "Anil"))
    for role in [Role.family, Role.cook] { meera.send(Server.people.set_role(ramu_id, role)) }
    expect not link_works(vikrams) and link_works(anils)
    afresh = invite(meera, "Vikram")
    expect not link_works(vikrams) and link_works(afresh)
  })
}

test "a link that an invitee asked for ends with their invitation" {
  play(() => {
    Home { meera, ramu, ramu_id, .. } = Home()
    _ = invite(ramu, "Vikram")
    wait(11m)
    since = checkpoint()
    anonymous().send(Server.reset.send_link("vikram@example.com"))
    code = mailed_code("Vikram", since)
    meera.send(Server.people.set_role(ramu_id, :family))
    expect not link_works(code)
  })
}

test "a withdrawn invitee keeps a confirmed tin, and isn't counted on an open day" {
  play(() => {
    Home { meera, ramu, ramu_id, .. } = Home()
    _ = (invite(ramu, "Vikram"), offer_dishes(), offer_dishes(march(3)))
    meera.send(confirming(meera, ["Poha"]))
    before = confirmed_lunch(meera)
    expect before?.tins.map(tin => tin.name) == ["Ramu", "Rohan", "Vikram"]
    meera.send(Server.people.set_disabled(ramu_id, true))
    expect confirmed_lunch(meera) == before
    expect eater_names(meera, march(3)) == ["Rohan"]
  })
}

test "when a cook's removal races their invitations, none is left open" (_order: sim.Seed) {
  play(() => {
    Home { meera, ramu, ramu_id, .. } = Home()
    code = invite(ramu, "Vikram")
    ousting =
      each(Server.people.set_disabled(ramu_id, true), Server.people.set_role(ramu_id, :family))
    rivals = [
      (copy meera, ousting),
      (anonymous(), Server.reset.set_password(code, "a-password")),
      (ramu, Server.people.invite("Anil", "anil@example.com")),
    ]

    is_accepted = simulate(
      only: [],
      () => tasks.map(rivals, ((rival, call)) => rival.post_call(call).status() == 200),
    )
    expect is_accepted[0] and names(meera).has("Vikram") == is_accepted[1]
    expect not names(meera).has("Anil")
  })
}

// ## Gaining and losing the role

test "a cook can disable another, even the first, but not themselves" {
  play(() => {
    ((ann, ann_id), first) = (invited("ann"), signed_in("cook"))
    first.send(Server.people.set_role(ann_id, :cook))
    ann.send(Server.people.set_disabled(member_named(ann, "Cook").id, true))
    expect first.send(Server.account.me()) fails e and e.kind is :signed_out
    expect ann.send(Server.people.set_disabled(ann_id, true)) fails e and e.kind is :forbidden
  })
}

test "when two cooks oust each other at once, one of them is left" (_order: sim.Seed) {
  play(() => {
    ((ann, ann_id), first) = (invited("ann"), signed_in("cook"))
    first_id = member_named(first, "Cook").id
    first.send(Server.people.set_role(ann_id, :cook))
    rivals = [
      (copy first, Server.people.set_role(ann_id, :family)),
      (
        copy ann,
        each(Server.people.set_role(first_id, :family), Server.people.set_disabled(first_id, true)),
      ),
    ]

    has_won = simulate(
      only: [],
      () => tasks.map(rivals, ((rival, call)) => rival.post_call(call).status() == 200),
    )
    expect has_won[0] != has_won[1]
    winner = if has_won[0] { first } else { ann }
    expect winner.send(Server.household.everyone()).all(member => member.is_cook == member.is_me)
  })
}

test "someone who hasn't accepted, or has left, can't be made a cook" {
  play(() => {
    Home { meera, ramu, rohan_id, .. } = Home()
    _ = invite(ramu, "Vikram")
    expect ramu.send(Server.people.set_role(member_named(ramu, "Vikram").id, :cook)) fails e
      and e.message == "Vikram can't be a cook until they've accepted their invitation."
    meera.send(Server.people.set_disabled(rohan_id, true))
    expect meera.send(Server.people.set_role(rohan_id, :cook)) fails e
      and e.message == "Rohan has left, so can't be a cook until they're welcomed back."
    kabir_id = meera.send(Server.household.add_dependant("Kabir", member_named(ramu, "Ramu").id))
    expect meera.send(Server.people.set_role(kabir_id, :cook)) fails e
      and e.message == "Kabir has no account, so can't be a cook."
  })
}

test "a cook who is welcomed back is family, until a cook makes them one again" {
  play(() => {
    Home { meera, ramu_id, rohan_id, .. } = Home()
    _ = offer_dishes()
    for has_left in [true, false] { meera.send(Server.people.set_disabled(ramu_id, has_left)) }
    ramu = signed_in("Ramu")
    tick(ramu, "Ramu", ["Poha"])
    cooks_jobs = [
      Server.offers.add_dish(tuesday, "Upma", 15),
      confirming(ramu, ["Poha"]),
      Server.people.invite("Vikram", "vikram@example.com"),
      Server.people.set_disabled(rohan_id, true),
    ]

    for job in cooks_jobs { expect ramu.send(job) fails e and e.kind is :forbidden }
    meera.send(Server.people.set_role(ramu_id, :cook))
    for job in cooks_jobs { ramu.send(job) }
  })
}

test "a cook who is welcomed back keeps their name, habit, ticks and those they help" {
  play(() => {
    (cook, (ann, ann_id)) = (offer_dishes(), invited("Ann"))
    _ = cook.send(Server.household.add_dependant("Kabir", ann_id))
    rename(ann, "Ann", "Annie", takes_tiffin: false)
    tick(ann, "Annie", ["Poha"])
    (as_family, eaters) = (cook.send(Server.household.everyone()), vote(cook).eaters)
    cook.send(Server.people.set_role(ann_id, :cook))
    for has_left in [true, false] { cook.send(Server.people.set_disabled(ann_id, has_left)) }
    expect cook.send(Server.household.everyone()) == as_family and vote(cook).eaters == eaters
  })
}

test "a late welcome back doesn't demote someone who is a cook by then" {
  play(() => {
    Home { meera, ramu, ramu_id, .. } = Home()
    code = invite(ramu, "Vikram")
    meera.send(Server.people.set_disabled(ramu_id, false))
    expect ramu.send(Server.account.me()).is_cook and link_works(code)
  })
}

test "each cook whom a new ADMIN_EMAIL adds gets a name of their own" {
  play(() => {
    for name in ["second", "third"] {
      kill()
      start(["ADMIN_EMAIL={name}@example.com"])
    }

    cooks = signed_in("third").send(Server.household.everyone()).filter(member => member.is_cook)
    expect cooks.map(cook => "{cook.details.name}") == ["Cook", "Cook 2", "Cook 3"]
  })
}

test "a restart doesn't give the role back to the cook whom ADMIN_EMAIL names" {
  play(() => {
    ramu = Home().ramu
    meera_id = member_named(ramu, "Meera").id
    ramu.send(
      each(Server.people.set_disabled(meera_id, true), Server.people.set_role(meera_id, :family))
    )
    restart()
    ramu.send(Server.people.set_disabled(meera_id, false))
    cooks = ramu.send(Server.household.everyone()).filter(member => member.is_cook)
    expect cooks.map(cook => "{cook.details.name}") == ["Ramu"]
  })
}

// ## Through the page

test "the cook invites someone, who cooks for a while and then leaves" with test_tabs {
  play(() => {
    (kitchen, since) = (signed_in("cook").open_tab("/household"), checkpoint())
    kitchen.type("Their name", "Ann")
    kitchen.type("Their email", "ann@example.com")
    kitchen.click("Invite")
    expect kitchen.is_visible("Invited")
    anonymous().send(Server.reset.set_password(mailed_code("ann", since), "a-password"))
    wait(5s)

    kitchen.click("Options for Ann")
    kitchen.click("Make them a cook too")
    kitchen.click("Make a cook")
    ann = signed_in("ann")
    expect ann.send(Server.account.me()).is_cook
    kitchen.click("Options for Ann")
    kitchen.click("Stop them being a cook")
    kitchen.click("Make them family")
    expect not ann.send(Server.account.me()).is_cook
    kitchen.click("Options for Ann")
    kitchen.click("Mark them as having left")
    expect ann.send(Server.account.me()) fails e and e.kind is :signed_out
    expect kitchen.is_visible("Has left")
  })
}

table Ousting | item: Str                  | title: Str                  | accept: Str {
  removal     | "Mark them as having left" | "Mark Ramu as having left?" | "Mark as having left"
  demotion    | "Stop them being a cook"   | "Stop Ramu being a cook?"   | "Make them family"
}

test "the page asks before a cook goes, and names the invitations that will end" with test_tabs {
  play(() => {
    (Home { meera, ramu, .. }, ousting) = (Home(), each(Ousting.removal, Ousting.demotion))
    (vikrams, ishas) = (invite(ramu, "Vikram"), invite(meera, "Isha"))
    (tab, before) = (meera.open_tab("/household"), meera.send(Server.household.everyone()))
    for answer in ["Cancel", ousting.accept] {
      expect meera.send(Server.household.everyone()) == before
      tab.click("Options for Ramu")
      tab.click(ousting.item)
      expect question(tab)
        == [ousting.title, "Invitations that will end: Vikram", "Cooks who will remain: Meera"]
      tab.click(answer)
      expect question(tab).is_empty()
    }

    expect tab.texts(css(".members b")) == ["Isha", "Meera", "Ramu", "Rohan"]
    expect member_named(meera, "Ramu").has_left == (ousting is :removal)
    expect not link_works(vikrams) and link_works(ishas)
  })
}

test "an invitation that's sent while the question is open ends too" with test_tabs {
  play(() => {
    (Home { meera, ramu, .. }, ousting) = (Home(), each(Ousting.removal, Ousting.demotion))
    (_, tab) = (invite(ramu, "Vikram"), meera.open_tab("/household"))
    tab.click("Options for Ramu")
    tab.click(ousting.item)
    has_heard = each(true, false)
    if not has_heard { tab.set_network(:offline) }
    code = invite(ramu, "Anil")
    if has_heard {
      expect becomes_true(3s, () => tab.is_visible("Invitations that will end: Anil and Vikram"))
    } else {
      expect tab.is_visible("Invitations that will end: Vikram")
      tab.set_network(:ok)
    }

    tab.click(ousting.accept)
    expect names(meera) == ["Meera", "Ramu", "Rohan"] and not link_works(code)
  })
}

test "someone who has accepted stays a cook when the cook who invited them goes" with test_tabs {
  play(() => {
    Home { meera, ramu, .. } = Home()
    expect link_works(invite(ramu, "Vikram"))
    ramu.send(Server.people.set_role(member_named(ramu, "Vikram").id, :cook))
    tab = meera.open_tab("/household")
    tab.click("Options for Ramu")
    tab.click("Mark them as having left")
    expect question(tab)[1..]
      == ["No invitations will end.", "Cooks who will remain: Meera and Vikram"]
    tab.click("Mark as having left")
    expect member_named(meera, "Ramu").has_left
    expect signed_in("Vikram").send(Server.account.me()).is_cook
  })
}

// ## Against a model of who is in the household

// `cook` is the first cook's address.
type Who = cook | ramu | vikram | anil

type Act =
  | invite
  | invite_another
  | accept
  | withdraw
  | make_cook
  | make_family
  | mark_as_left
  | welcome_back

// `by` chooses one of those who are cooks by then.
data Step { by: u8, act: Act, whom: Who }

// `sender` is none once they've accepted. Being marked as having left ends a link for good.
data Standing {
  sender: Who? = none,
  has_link: Bool = false,
  is_cook: Bool = false,
  has_left: Bool = false,
}

data Model { people: Map<Who, Standing> }

fn Model.cooks(self) -> List<Who> { Who.all.filter(who => @people.get(who)?.is_cook == true) }

fn Model.accepts(edit self, cook: Who, act: Act, whom: Who) -> Bool {
  if whom == cook or not (@people.has(whom) or act is :invite) { return false }
  var standing = @people.get(whom) else Standing { sender: cook }
  (is_invited, is_here) = (standing.sender is not none, not standing.has_left)
  match act {
    :invite if is_invited and is_here => standing = Standing { sender: cook, has_link: true }
    :accept if standing.has_link => standing = Standing {}
    :withdraw if is_invited => return @people.swap_remove(whom) is not none
    :make_cook if not is_invited and is_here => standing.is_cook = true
    :make_family => standing.is_cook = false
    :mark_as_left => standing = Standing { sender: standing.sender, has_left: true }
    :welcome_back => standing.has_left = false
    else => return false
  }

  @people[whom] = standing
  if not standing.is_cook { @people.retain((_, other) => other.sender != whom) }
  true
}

// Each person's latest id and link are kept, even once they've ended.
data House { ids: Map<Who, Text> = Map(), codes: Map<Who, Text> = Map() }

fn House.accepts(edit self, cook: TestClient, act: Act, whom: Who) -> Bool {
  (id, since) = (@ids.get(whom) else "nobody", checkpoint())
  call = match act {
    :invite => Server.people.invite(whom.name, "{whom.name}@example.com")
    :invite_another => Server.people.invite("Nani", "{whom.name.upper_ascii()}@example.com")
    :accept => return link_works(@codes.get(whom) else "no-code")
    :withdraw => Server.people.withdraw(id)
    :make_cook => Server.people.set_role(id, :cook)
    :make_family => Server.people.set_role(id, :family)
    :mark_as_left => Server.people.set_disabled(id, true)
    :welcome_back => Server.people.set_disabled(id, false)
  }

  status = cook.post_call(call).status()
  expect status < 500  // A broken rule would give a 500, which isn't a refusal.
  if status == 200 and act is :invite {
    @ids[whom] = member_named(cook, whom.name).id
    @codes[whom] = mailed_code(whom.name, since)
  }

  status == 200
}

// This leaves two cooks, who each have invited someone.
const opening: List<Step> = [
  Step { by: 0, act: :invite, whom: :ramu },
  Step { by: 0, act: :accept, whom: :ramu },
  Step { by: 0, act: :make_cook, whom: :ramu },
  Step { by: 1, act: :invite, whom: :vikram },
  Step { by: 0, act: :invite, whom: :anil },
]

test "whatever the cooks do, roles and invitations follow the model" (steps: [Step; 10]) {
  set_time_limit(3m)
  play(() => {
    var model = Model { people: Map.of([Who.cook], who => (who, Standing { is_cook: true })) }
    var house = House {}
    house.ids[:cook] = member_named(signed_in("cook"), "Cook").id
    endings = Who.all.map(whom => Step { by: 0, act: :accept, whom })
    for Step { by, act, whom } in opening + steps + endings {
      // That address is free.
      if act is :invite_another and not model.people.has(whom) { continue }
      cooks = model.cooks()
      cook = cooks[by % cooks.size]
      client = signed_in(cook.name)
      expect house.accepts(client, act, whom) == model.accepts(cook, act, whom)

      listed = client.send(Server.household.everyone())
      for who in Who.all {
        (member, standing) =
          (listed.first_where(it => it.id == house.ids.get(who)), model.people.get(who))
        expect member.map(it => (it.account?.is_invited == true, it.has_left, it.is_cook))
          == standing.map(it => (it.sender is not none, it.has_left, it.is_cook))
      }
    }
  })
}
