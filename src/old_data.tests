// Earlier releases saved no senders, and left the cook's role with those who had left or hadn't
// accepted. They had no tastes or stand-ins, and let an empty tin be packed. Today's rules refuse
// to save some of that, so a program with no rules stands in for them.
import test_tabs { css }
import time { Date }
import server/members
import server/password_reset
import server/rules
import server/saved_state
import server/scenarios { TestClient, checkpoint, run_command, start, wait }
import server/store
import ../share/lunch { Dish }
import ./account
import ./helpers {
  invite, link_works, mailed_code, march, member_named, names, question, scene_settings, signed_in,
  tallies_shown, tuesday, vote,
}
import ./household
import ./main
import ./people
import ./roles { Role }
import ./state { store_options }

with scenarios

data OldPerson { name: Text, has_left: Bool = false }

data OldOffer { minutes: Int, dishes: List<Dish> }
data OldBallot { wants_tiffin: Bool, likes: List<Text> = [] }
data OldTin { person_id: Text, name: Text, dishes: List<Dish> }
data OldLunch { menu: List<Dish>, tins: List<OldTin> }

type OldState {
  people: store.Table<Text, OldPerson> = store.Table(),
  offers: store.Table<Date, OldOffer> = store.Table(),
  ballots: store.Table<(Date, Text), OldBallot> = store.Table(),
  lunches: store.Table<Date, OldLunch> = store.Table(),
  packed: store.Table<(Date, Text), Bool> = store.Table(),
}

OldState is store.Tables

OldState is saved_state.Stored {
  keeps_members = true
  keeps_jobs = true

  fn rules(_before: OldState, _after: OldState, edit _tx: saved_state.Tx) {}
}

const old_database = saved_state.Database<OldState>.new()

table Resident | role: Role | has_accepted: Bool | has_left: Bool {
  gopal        | :cook      | true               | true
  isha         | :family    | false              | false
  ramu         | :cook      | true               | false
  rohan        | :family    | true               | false
  vikram       | :cook      | false              | false
}

fn earlier_release() -> u8 {
  with saved_state.Store = old_database.open(store_options) {
    password = members.hash_password("a-password", old_database)
    old_database.change(rules.no_caller(), (db, tx) => {
      for who in Resident.all {
        (email, permission) = ("{who.name}@example.com", members.allowed_by_app())
        id: Text = if who.has_accepted {
          members.add_account(edit tx, email, password, old_database).id
        } else {
          password_reset.invite(edit tx, email, permission, old_database).id
        }

        members.set_role(edit tx, id, who.role.rank(), permission, old_database)
        if who.has_left { members.disable(edit tx, id, permission, old_database) }
        db.people.put(id, OldPerson { name: who.name, has_left: who.has_left })
      }

      add_old_days(edit db)
    })
  }

  0
}

// Tuesday is confirmed, and Vikram's empty tin is marked as packed. Wednesday is open: Rohan has
// ticked Poha, and Ramu is skipping it.
fn add_old_days(edit db: OldState) {
  ids = Map.of(db.people.all().to_list(), ((id, person)) => (person.name, id))
  poha = Dish { id: "poha", name: "Poha", minutes: 15 }
  sandwich = Dish { id: "sandwich", name: "Sandwich", minutes: 10 }
  contents: List<(Text, List<Dish>)> = [
    ("isha", [poha, sandwich]),
    ("ramu", [sandwich]),
    ("rohan", [poha]),
    ("vikram", []),
  ]
  tins = contents.map(((name, dishes)) => OldTin { person_id: ids[name], name, dishes })
  for date in [tuesday, march(3)] {
    db.offers.put(date, OldOffer { minutes: 45, dishes: [poha, sandwich] })
  }

  db.lunches.put(tuesday, OldLunch { menu: [poha, sandwich], tins })
  db.packed.put((tuesday, ids["vikram"]), true)
  db.ballots.put((march(3), ids["rohan"]), OldBallot { wants_tiffin: true, likes: ["poha"] })
  db.ballots.put((march(3), ids["ramu"]), OldBallot { wants_tiffin: false })
}

data Upgraded { cook: TestClient, ishas_code: Text, vikrams_code: Text }

fn play_after_upgrade(scene: fn(Upgraded)) {
  settings = scene_settings()
  scenarios.run(
    main.main,
    autostart: false,
    settings: settings.map(it => it[..]),
    other_programs: _ => earlier_release(),
    () => {
      expect run_command("", program: "earlier_release").exit_code == 0
      since = checkpoint()
      start([])
      scene(Upgraded {
        cook: signed_in("cook"),
        ishas_code: mailed_code("isha", since),
        vikrams_code: mailed_code("vikram", since),
      })
    },
  )
}

test "invitations with no known sender end when any cook stops being one" {
  play_after_upgrade((Upgraded { cook, ishas_code, vikrams_code }) => {
    (anils_code, id) = (invite(cook, "anil"), member_named(cook, "ramu").id)
    cook.send(each(Server.people.set_disabled(id, true), Server.people.set_role(id, :family)))
    expect names(cook) == ["anil", "Cook", "gopal", "ramu", "rohan"]
    expect not link_works(ishas_code) and not link_works(vikrams_code) and link_works(anils_code)
  })
}

test "invitations with no known sender last while no cook stops being one" {
  play_after_upgrade((Upgraded { cook, ishas_code, .. }) => {
    id = member_named(cook, each("rohan", "gopal", "vikram")).id
    cook.send(
      each(
        Server.people.set_disabled(id, true),
        Server.people.set_disabled(id, false),
        Server.people.set_role(id, :family),
      )
    )
    expect link_works(ishas_code)
  })
}

test "the question names invitations with no known sender, and only cooks who can sign in"
    with test_tabs {
  play_after_upgrade(upgraded => {
    tab = upgraded.cook.open_tab("/household")
    tab.click("Options for ramu")
    tab.click("Stop them being a cook")
    expect question(tab)[1..]
      == ["Invitations that will end: isha and vikram", "Cooks who will remain: Cook"]
  })
}

test "a cook who left under an earlier release isn't shown as one, and returns as family"
    with test_tabs {
  play_after_upgrade(upgraded => {
    tab = upgraded.cook.open_tab("/household")
    expect tab.texts(css(".members li:has(.badge.primary) b")) == ["Cook", "ramu", "vikram"]
    tab.click("Options for gopal")
    tab.click("Welcome them back")
    expect not signed_in("gopal").send(Server.account.me()).is_cook
  })
}

test "an empty tin that an earlier release packed stays empty, and isn't counted" with test_tabs {
  play_after_upgrade(upgraded => {
    tab = upgraded.cook.open_tab("/")
    expect tab.texts(css(".tin h3, .tin .tier b")).join(" ")
      == "isha Poha Sandwich ramu Sandwich rohan Poha vikram"
    expect tab.is_visible("0 of 3 packed") and tab.count(css(".packed")) == 0
    tab.close()
    wait(24h)
    expect tallies_shown(upgraded.cook.open_tab("/history"))[0]
      == "vikram | Covered on 0 of 1 day | 0 with a stand-in | 1 with an empty tin"
  })
}

test "earlier ticks and skips stand, and everyone starts with an empty list" {
  play_after_upgrade((Upgraded { cook, .. }) => {
    wednesday = vote(cook, march(3))
    expect wednesday.eaters.map(eater => "{eater.name}:{eater.likes.join("")}")
      == ["isha:", "rohan:poha", "vikram:"]
    expect cook.send(Server.household.everyone()).all(member => member.tastes.is_empty())
    expect member_named(cook, "ramu").skipped == [march(3)]
  })
}
