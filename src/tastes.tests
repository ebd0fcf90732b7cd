import sim
import tasks
import server/scenarios { TestClient, kill, start }
import ./account { signed_in }
import ./household { member_named }
import ./main { play }
import ./ticks { Family, family }
import ./people

with scenarios

pub fn mark(client: TestClient, person: Str, name: DishName, kind: Mark?) {
  client.send(Server.tastes.set(member_named(client, person).id, name, kind))
}

pub fn list_of(client: TestClient, person: Str) -> List<Text> {
  member_named(client, person).tastes.map(taste => "{taste.name}: {taste.mark.name}")
}

const is_full = "A list can have up to 50 dishes. Clear one first."

fn fill_list(client: TestClient, person: Str, size: Int) {
  id = member_named(client, person).id
  for number in 1..=size { client.send(Server.tastes.set(id, "Dal {number}", :usually)) }
}

test "a new mark replaces that name's old one, and a mark can be cleared" {
  play(() => {
    isha = family().isha
    mark(isha, "Isha", " Egg \t roll ", :usually)
    mark(isha, "Isha", "POHA", :usually)
    expect list_of(isha, "Isha") == ["Egg roll: usually", "POHA: usually"]
    mark(isha, "Isha", "Poha", :never)
    mark(isha, "Isha", "Upma", none)
    expect list_of(isha, "Isha") == ["Egg roll: usually", "Poha: never"]
    mark(isha, "Isha", "egg  ro\u{200b}ll", none)
    expect mark(isha, "Isha", "\u{3164}", :never) fails e and e.message == "Name the dish."
    expect list_of(isha, "Isha") == ["Poha: never"]
  })
}

test "everyone sees a list, and only those who may tick for its owner change it" {
  play(() => {
    Family { cook, rohan, isha } = family()
    mark(rohan, "Kabir", "Poha", :usually)
    mark(cook, "Kabir", "Karela", :never)
    expect mark(cook, "Isha", "Poha", :never) fails e and e.message == "You can't answer for Isha."
    expect mark(isha, "Kabir", "Poha", none) fails e and e.message == "You can't answer for Kabir."
    expect list_of(isha, "Kabir") == ["Poha: usually", "Karela: never"]
    expect list_of(isha, "Isha").is_empty()
  })
}

test "a list of 50 takes no more names, but its marks can be changed" {
  play(() => {
    isha = family().isha
    fill_list(isha, "Isha", 50)
    expect mark(isha, "Isha", "Poha", :never) fails e and e.message == is_full
    mark(isha, "Isha", "dal 7", :never)
    expect list_of(isha, "Isha").size == 50 and list_of(isha, "Isha").has("dal 7: never")
    mark(isha, "Isha", "Dal 8", none)
    mark(isha, "Isha", "Poha", :never)
  })
}

test "two people who mark for a child at once lose no marks, and stop at 50" (_order: sim.Seed) {
  set_time_limit(2m)
  play(() => {
    Family { cook, rohan, .. } = family()
    fill_list(rohan, "Kabir", 47)
    (id, helpers) = (member_named(cook, "Kabir").id, [copy cook, rohan])
    simulate(only: [], () => {
      statuses = tasks.map_index(4, i => {
        helpers[i % 2].post_call(Server.tastes.set(id, "Roll {i}", :never)).status()
      })

      list = list_of(cook, "Kabir")
      expect list.size == 50 and statuses.all(status => status < 500)
      for i, status in statuses { expect list.has("Roll {i}: never") == (status == 200) }
    })
  })
}

test "a list survives leaving, a restart and being welcomed back" {
  play(() => {
    Family { cook, isha, .. } = family()
    mark(isha, "Isha", "Karela", :never)
    id = member_named(cook, "Isha").id
    cook.send(Server.people.set_disabled(id, true))
    kill()
    start([])
    cook.send(Server.people.set_disabled(id, false))
    expect list_of(signed_in("Isha"), "Isha") == ["Karela: never"]
  })
}
