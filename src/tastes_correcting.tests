// A name that's corrected in "Edit tastes" is saved whole or not at all, and loses no "never".
import test_tabs { BrowserTab, css }
import server/scenarios { becomes_true, wait }
import ../share/taste { Mark }
import ./helpers {
  Family, confirmed_lunch, edit_tastes, enter, family, field_for, fill_list, list_of, mark,
  marks_of, member_named, play, start_correcting, tick,
}

with scenarios, test_tabs

fn correct(tab: BrowserTab, kind: Mark, from: Str, to: Str) {
  start_correcting(tab, from)
  enter(tab, field_for(kind), to)
}

test "a never holds throughout its correction, even if the tab is closed" {
  play(() => {
    Family { cook, rohan, .. } = family()
    mark(rohan, "Kabir", "poha", :never)
    tick(rohan, "Rohan", ["Poha"])
    (kitchen, tab, confirms_at) = (cook.open_tab("/"), edit_tastes(rohan, "Kabir"), each(0..3))
    tab.set_network(:late_reply(1s))
    for moment in 0..3 {
      if moment == 1 {
        correct(tab, :never, "poha", "Poha")
        wait(200ms)
        tab.close()
      }

      if moment == 2 { wait(5s) }
      if moment == confirms_at {
        for button in ["Review and confirm", "Confirm the menu"] { kitchen.click(button) }
      }
    }

    expect list_of(rohan, "Kabir").map(line => line.lower_ascii()) == ["poha: never"]
    expect confirmed_lunch(cook)?.tin(member_named(cook, "Kabir").id)?.is_empty() == true
  })
}

test "a Backspace too many, while a name is retyped, doesn't remove its mark" {
  play(() => {
    rohan = family().rohan
    for name in ["Egg", "Pohe"] { mark(rohan, "Kabir", name, :never) }
    tab = edit_tastes(rohan, "Kabir")
    start_correcting(tab, "Pohe")
    for _ in 0..6 { tab.press("backspace") }
    tab.press("left")
    expect list_of(rohan, "Kabir") == ["Egg: never", "Pohe: never"] and tab.value("Never") == ""
    enter(tab, "Never", "Poha")
    expect list_of(rohan, "Kabir") == ["Egg: never", "Poha: never"]
  })
}

test "a name on a full list is corrected, unless the new one is too long" {
  play(() => {
    rohan = family().rohan
    fill_list(rohan, "Kabir", 49)
    mark(rohan, "Kabir", "Pohe", :never)
    (tab, before) = (edit_tastes(rohan, "Kabir"), list_of(rohan, "Kabir"))
    correct(tab, :never, "Pohe", "a".repeat(41))
    expect tab.has_text(css("#notices"), "Name the dish in up to 40 characters.")
    expect list_of(rohan, "Kabir") == before
    correct(tab, :never, "Pohe", "Poha")
    expect list_of(rohan, "Kabir") == before[..49] + [Text("Poha: never")]
  })
}

// The list has "Pohe" under Never, "Upma" under Usually and room for `room` more. `outcome` is
// what those two become.
table Correction | typed: Str  | room: Int | outcome: Str {
  respelling     | "POHE"      | 0         | "Upma: usually, POHE: never"
  new_name       | "Poha"      | 0         | "Upma: usually, Poha: never"
  usual_name     | "upma"      | 0         | "upma: never"
  two_names      | "Poha, Egg" | 1         | "Upma: usually, Poha: never, Egg: never"
  too_many       | "Poha, Egg" | 0         | "Upma: usually, Pohe: never"
  invisible      | "\u{3164}"  | 1         | "Upma: usually, Pohe: never"
}

// A quarter of a second, in the five seconds after Enter is pressed.
type Quarter = Int where 0 <= it < 20

type Trouble = late_request | late_reply | lost_request | lost_reply

test "at every moment, a correction is saved whole or not at all" (
  trouble: Trouble,
  closes_at: Quarter?,
) {
  set_time_limit(5m)
  play(() => {
    (Family { cook, rohan, .. }, correction) = (family(), each(Correction.all))
    others = 48 - correction.room
    fill_list(rohan, "Kabir", others)
    mark(rohan, "Kabir", "Upma", :usually)
    mark(rohan, "Kabir", "Pohe", :never)
    (tab, before) = (edit_tastes(rohan, "Kabir"), list_of(cook, "Kabir"))
    after = before[..others] + correction.outcome.split_text(", ").map(line => Text(line))
    tab.set_network(match trouble {
      :late_request => :late_request(1s)
      :late_reply => :late_reply(1s)
      :lost_request => :lost_request(2)
      :lost_reply => :lost_reply(2)
    })

    start_correcting(tab, "Pohe")
    tab.type("Never", "")
    tab.paste("Never", correction.typed)
    tab.press("enter")
    for moment in 0..20 {
      if closes_at is some(at) and moment == at { tab.close() }
      expect [before, after].has(list_of(cook, "Kabir"))
      wait(250ms)
    }

    if closes_at is none {
      expect becomes_true(30s, () => list_of(cook, "Kabir") == after)
    }
  })
}

test "a correction leaves the other mark, if its name has that by then" {
  set_time_limit(3m)
  play(() => {
    Family { cook, rohan, .. } = family()
    (shown, since) = each((Mark.usually, Mark.never), (Mark.never, Mark.usually))
    mark(rohan, "Kabir", "poha", shown)
    (tab, has_heard, typed) = (edit_tastes(cook, "Kabir"), each(false, true), each("Poha", "Upma"))
    start_correcting(tab, "poha")
    if not has_heard { tab.set_network(:offline) }
    mark(rohan, "Kabir", "POHA", since)
    wait(3s)
    enter(tab, field_for(shown), typed)
    tab.set_network(:ok)
    wait(10s)
    upma: Mark? = if typed == "Upma" { shown } else { none }
    expect marks_of(rohan, "Kabir", ["Poha", "Upma"]) == [since, upma]
  })
}
