# Something in Every Tiffin

A household votes on tomorrow's packed lunches. The cook offers up to eight dishes and says how much time there is, and everyone ticks what they'd enjoy. The app compares every menu of up to three dishes, suggests the one that covers the most people, and names anyone left out. Once the cook confirms a menu, it shows what goes in each tin, ready to tick off in the morning.

Each person has a list of tastes. A dish that's marked "usually" counts as ticked whenever it's offered, and one that's marked "never" is kept out of their tin. **"Never" goes by name alone, and knows nothing of ingredients:** marking "Egg" doesn't keep out "Egg roll", so don't rely on it for an allergy. When a menu leaves someone out, the cook can give them a stand-in, from the menu or from the shelf.

A helper can tick for a child or a grandparent who has no phone. Anyone can skip a day or leave the cook a private note, and the past month shows who keeps being left out. Someone who'll be away can skip several days in one go from Household, up to 30 days ahead, though a day that's already confirmed keeps its tins. NOTES.md has the rules.

## Starting it
It's written in Stet, and its tests and `stet run --watch` need Node 22.15 or later.

    ADMIN_EMAIL=meera@example.com ADMIN_PASSWORD=choose-your-own stet run --watch

Those two settings add the cook. Sign in with them at http://127.0.0.1:8081, and invite the family from Household. With no mail settings, each invitation's link is printed in the terminal. Once someone has accepted, a cook can make them a cook too, and either can then demote or remove the other.

When someone stops being a cook, their invitations that haven't been accepted are withdrawn. An invitation belongs to whoever sent its latest link. One that an earlier release saved has no known sender, and is withdrawn when any cook stops being one. Whoever is welcomed back returns as family.

To check a change, run `stet prove --thorough` and `stet test --thorough --scripts`. If a saved type changes, run `stet accept`.

## What's proved, and what's only tested
Three gaps apply to all that follows:
- **The proofs cover what the server is sent and what it replies.** That the page shows those replies, and sends what was typed or chosen, is only tested. So a "never" is proved to hold once it's saved under the dish's name, but it's only tested that it's saved as you meant it.
- **Tidying a typed name, and deciding which names count as the same, are only tested.** Every rule on names or marks depends on those.
- **"Accepted" means that a request passes its own checks.** It also has to pass those under "Checked as each change is saved", and it's only tested that they let a fair one through.

A day is *open* from when the cook starts its offer until it's confirmed or has passed. A person's *ticks that count* are the dishes on offer that they ticked, or marked "usually" and haven't unticked, less those that they marked "never". A "ticked" dish in a tin or a count means one of those.

**Proved of what the server replies about a day:**
- An open day lists everyone who wants a tiffin, once, with just their own ticks that count. The "No tin:" line is given just the others who haven't left. The order of the names is only tested.
- The suggested menu is one to three of that day's dishes, and fits its minutes. No menu that fits covers more people, or as many in less time, or ties on both with fewer dishes. The last tie-break, for the dishes that were offered first, is only tested.
- An open day has a suggestion whenever a menu that fits would cover someone. Its minutes and its count of people are right, and it names just those whom it doesn't cover.
- An open day has a hint whenever more time would cover more people, and it has the quickest menu that would.
- A confirmed day gives the lunch that was saved. Until that day has passed, it warns of just those things in its tins that their owners have marked "never". After that it has no warnings.
- A day that passed unconfirmed has no list of people, suggestion or hint. Neither it nor a confirmed day has a comparison of menus.

**Proved of one step only,** so what that step is given, and what's done with its answer, are only tested:
- The list behind the comparison has just the menus that fit, with none after a worse one.
- The proposed stand-in is the menu's dish with the most ticks, among those that the person hasn't marked "never", or the earliest in a tie. There's none only if all are marked. That the review keeps the cook's own choices is only tested.
- A confirmed day's "Not covered" names are just those whose tins have nothing that they ticked, with or without a stand-in.
- The list behind "Skipping:" has just the days that someone has skipped, from today to 30 days after it, in order. Joining days in a row, and leaving out those who have left, are only tested.

**Proved of every change that the server can save,** and also checked as each is saved:
- Only the cook changes an offer, confirms a menu, marks a tin as packed, or adds or removes a person.
- A person's ticks, skips, tastes and notes are changed only by them, or if they have a helper, only by that helper or the cook. The cook may still change whether anyone usually takes a tiffin.
- Nobody who was added without a helper is given one, and nobody who has one is left to answer for themselves.
- A confirmed menu is one to three offered dishes, each taken once, that fit the minutes. Just those who then want a tiffin get a tin, one each, which holds the menu's dishes for which their ticks count.
- Only a tin with none of those can have a stand-in. That's one of the menu's dishes, or has a name that no dish on offer has.
- No tin is confirmed holding anything that its owner has marked "never" at that moment, and no empty tin is marked as packed.
- A confirmed lunch never changes, stand-ins included, and nor do that day's offer and saved ticks and skips. Nothing that's saved for a day changes after its midnight in Mumbai, by the server's clock.
- No change makes two people, or two of a day's dishes, share a name if their names all differed before.

**Proved of ticking, skipping, marking, inviting and confirming:**
- On an open day, anyone who may tick for a person can tick or untick an offered dish, or skip the day, but can't tick a "never" dish. It's saved as asked, and loses no other tick or untick of a dish on offer.
- Skipping several days, or cancelling skips, is accepted just from those who may tick for that person, and just if both days are from today to 30 days after it, and in order.
- Skipping gives that person no tin on each day in the range that isn't confirmed. The reply names just the days in the range on which they still have a confirmed tin.
- Cancelling has each skipped day in the range follow their habit again, unless it's confirmed, and keeps each request for a tiffin. The reply names just the days in the range that are still skipped.
- Neither changes anything else: no other person, no confirmed day, no day outside the range, and no tick, untick, mark, note or habit.
- A mark is accepted from anyone who may tick for that person, unless it adds a name to a list of 50. It replaces just that name's mark, and changes no habit, skip or saved tick.
- Removing a mark is accepted from the same people. It takes just the mark that the page says it showed, from just that name, and leaves the other mark if the name has that by then.
- A correction is saved whole or not at all, and one name can always take the place of one that's still marked, even on a full list. The old mark goes, each new name is listed, and no other mark is lost, unless its dish is one of the new names. If the corrected name has the other mark by then, that stays.
- An invitation leaves everyone in the household with the same name, as names compare, and the same helper and habit. Its refusal's wording, and that a refused one mails nothing, are only tested.
- On an open day, the cook's confirmation of a menu that fits is accepted if the tins that their page sent are up to date and the stand-ins are allowed. Exactly those tins are saved.

That the other changes are accepted and saved as asked is only tested.

**Proved of accounts and notes:**
- Only a cook can invite, disable or remove someone, or change a role, and the compiler rules out the ways of signing up uninvited. The setting ADMIN_EMAIL also adds a cook.
- The household's list has no email addresses unless a cook asks for it. The compiler lets only src/access.stet and the three files that sign people in and out look up an account. That no other reply gives an address away is only tested.
- A note that its writer was told was saved can be read back, and saving it changes no other note.
- The cook's reply about a day has the note of everyone who is in the household or has a tin that day, even if they've since left or been removed.
- A saved note can be opened only for that person, their helper or the cook.
- Nobody else can tell that a note was added, changed or removed from the replies about a day, the week, the comparison, the favourites, past lunches or their own account, or by writing a note. The other replies are only tested for that, and nothing checks how long a reply takes.

**Checked as each change is saved,** but not proved: a day offers at most eight dishes; a list has at most 50 names; an offered dish's id keeps standing for that dish, and a new dish inherits no ticks or unticks; only a cook gives a role; only someone who has accepted and hasn't left is made a cook; whoever leaves or comes back does so as family; no invitation stays open once its known sender has stopped being a cook; and a person is added without a helper just if they have an account, and isn't removed while they have one.

**The rest is only tested.** That includes:
- Keeping visitors out. The compiler lets only src/account.stet, src/reset.stet and src/main.stet open a query or a mutation to them, but nothing is proved about what those send. A test tries every route, even a new one, as someone who has signed out or left. Another compares all that a visitor is sent by two servers whose people and lunches differ.
- Which invitations are withdrawn and which stay, that each is saved with its sender, and that a withdrawn link lets nobody in. Drawn sequences of what cooks do are compared with a model, and src/old_data.tests tries what an earlier release saved, such as invitations with no known sender, or an empty tin that was packed.
- How "Edit tastes" reads commas and quotes, and that each control sends the mark that its screen showed. Drawn lists of awkward names are typed and pasted, and corrections are cut off at drawn moments.
- That only "Confirm the menu" confirms. A test presses Enter in every field of the review.
- Signing in, which day is shown first, the favourites, the history, and the count of packed tins.
- Races, stale screens, lost replies and restarts. With `--thorough`, each race is run over a hundred times in varying orders, which is still a sample.

The suggestion, the hint and the order of the comparison are also tested against a search of every set of dishes. The proofs are about calls that return, and trust Stet's store, its Unicode tables, and its accounts to say who is calling.

## Reading the code
Start at src/state.stet, which has the saved data. src/state/rules.stet names the rules that src/house_rules.stet spells out. src/menus.stet chooses the menu, share/lunch.stet fills the tins, share/stand_ins.stet says what may go in an uncovered one, and src/access.stet says who may do what. src/privacy.stet is only a proof. The screens are in site/src/, and the .tests files in src/ open them for several people at once.

The page uses Stet's look, data table, dialogs, tabs, menus, drafts, toasts, avatars and icons. It leaves the combobox's MultiSelect. For tastes, that takes every double quote for the start or the end of a quoted name, and splits a saved name at its commas as it's corrected, so site/src/name_field.stet has a field with the same look and keys. For ticks, eight large checkboxes are quicker on a phone and have room to say who else ticked each dish. The days to skip are chosen with the browser's own date fields.

## Putting it online
Stet's pages are experimental.

For a hosting service, run `stet release --verify --target x86_64-linux-gnu` and then `stet deploy docker`, which adds a Dockerfile and out/backup. Ship everything in out/, and give it these settings. `stet doc DEPLOY BACKUPS` has the rest.
- HOST=0.0.0.0 serves other machines, and PORT is 8080 by default. HOSTS lists the names that people call it by, separated by commas, such as notes.example.com or a router's nas.lan or nas.fritz.box. The server refuses any other, apart from an address or a local name such as localhost.
- STET_BEHIND_PROXY=https says that a proxy in front of it handles TLS. With no proxy, as on a local network, set it to `none`. Passwords and cookies then travel unencrypted.
- DATA is the folder that it saves in, which has to be on a disk that lasts. After the first start, set DATA_THERE=1, so that it won't start empty if that disk is missing. Back it up with `out/backup --from FOLDER --to NEW_FOLDER`, and never with cp.
- ADMIN_EMAIL and ADMIN_PASSWORD add the cook. Use an address that's yours, since its mail can reset the password. If no cook can sign in, a new address adds another.
- Back up DATA before you upgrade, since an earlier release won't start on what this one saves. Everyone starts with an empty list of tastes. Earlier releases kept no unticks, so a dish that was unticked before the upgrade counts once it's marked "usually".
- An upgrade changes no marks. If Household shows a name in double quotes, such as `Never: "Dal, rice"`, an earlier release saved those as part of it, and it doesn't match that dish. Click it in "Edit tastes", and delete the quotes.
- An upgrade withdraws no invitations. If a cook went before invitations' senders were saved, theirs work until a cook next stops being one, or their week is up, and an invitee who had already been made a cook would get in as one. So afterwards, look at who is marked "Invited" in Household, and withdraw any that you don't expect.
- SMTP is the mail relay's HOST:PORT, and SMTP_LOGIN is user:password@HOST if it needs a login. MAIL_FROM is the sender's address, and SITE_URL is where a mail's links lead.
