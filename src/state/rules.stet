// The list of rules that every change has to pass. src/house_rules.stet says what each one means.
part of state

import ../house_rules

pub State is saved_state.Stored {
  keeps_members = true
  keeps_jobs = true
  staff_role = Role.cook.rank()

  // This runs after every change, whichever mutation made it. If a rule is broken, nothing is
  // saved. Each `proved require` has `stet prove` show that no mutation can break that rule.
  fn rules(before: State, after: State, edit tx: saved_state.Tx) {
    // A new table won't compile until it's listed here, as a reminder to give it a rule.
    State { people: _, offers: _, ballots: _, lunches: _, packed: _, notes: _, tastes: _ } = after

    kept_household = tx.keeps_rule(
      "only the cook changes who is in the household",
      house_rules.cook_keeps_house(before, after, tx),
    )
    proved require kept_household

    // A proof doesn't know that a change starts with no roles set, so see `access.over_accounts`.
    tx.guard_rule("only a cook gives or takes a role", house_rules.cook_gives_roles(tx))

    // These aren't proved, since a proof doesn't know what an account holds.
    tx.guard_rule(
      "only someone who has accepted, and hasn't left, is made a cook",
      house_rules.new_cooks_are_here(tx),
    )
    tx.guard_rule(
      "whoever leaves or comes back does so as family",
      house_rules.leavers_are_family(before, after, tx),
    )
    tx.guard_rule(
      "an invitation lasts only while its sender is a cook",
      house_rules.senders_are_cooks(after, tx),
    )

    kept_voices = tx.keeps_rule(
      "nobody gains a helper, or is left without one",
      house_rules.keeps_their_voice(before, after),
    )
    proved require kept_voices

    // This one isn't proved, since a proof doesn't know which ids have accounts.
    tx.guard_rule(
      "just those who have accounts answer for themselves",
      house_rules.voices_match_accounts(before, after, tx),
    )

    kept_names =
      tx.keeps_rule("no two people share a name", house_rules.no_namesakes(before, after))
    proved require kept_names

    kept_offers = tx.keeps_rule(
      "only the cook changes an offer, while its day is open",
      house_rules.cook_offers(before, after, tx),
    )
    proved require kept_offers

    kept_dishes = tx.keeps_rule(
      "no two of a day's dishes share a name",
      house_rules.no_twin_dishes(before, after),
    )
    proved require kept_dishes

    // This one isn't proved, since a proof doesn't know that a new id has never been used.
    tx.guard_rule(
      "a tick always stands for the same dish",
      house_rules.ticks_keep_their_meaning(before, after),
    )

    kept_ticks = tx.keeps_rule(
      "people change only their own ticks, while the day is open",
      house_rules.own_ticks(before, after, tx),
    )
    proved require kept_ticks

    kept_tastes = tx.keeps_rule(
      "people change only their own tastes",
      house_rules.own_tastes(before, after, tx),
    )
    proved require kept_tastes

    kept_confirmer = tx.keeps_rule(
      "only the cook confirms a menu, while its day is open",
      house_rules.cook_confirms(before, after, tx),
    )
    proved require kept_confirmer

    kept_lunches =
      tx.keeps_rule("a confirmed lunch never changes", house_rules.lunches_are_final(before, after))
    proved require kept_lunches

    kept_menus = tx.keeps_rule(
      "a confirmed menu is one to three offered dishes that fit the minutes",
      house_rules.menus_fit(before, after),
    )
    proved require kept_menus

    kept_tins =
      tx.keeps_rule("confirmed tins follow the ticks", house_rules.tins_follow_ticks(before, after))
    proved require kept_tins

    kept_stand_ins = tx.keeps_rule(
      "a stand-in is for someone uncovered, and is on the menu or else isn't on offer",
      house_rules.stand_ins_fill_gaps(before, after),
    )
    proved require kept_stand_ins

    kept_nevers = tx.keeps_rule(
      "no tin is confirmed holding what its owner never eats",
      house_rules.tins_respect_never(before, after),
    )
    proved require kept_nevers

    kept_packing = tx.keeps_rule(
      "only the cook packs a confirmed tin, and never an empty one",
      house_rules.cook_packs(before, after, tx),
    )
    proved require kept_packing

    kept_notes = tx.keeps_rule(
      "people change only their own notes, until the day has passed",
      house_rules.own_notes(before, after, tx),
    )
    proved require kept_notes
  }
}
