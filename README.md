# Something in Every Tiffin

This web app helps a household choose tomorrow's packed lunches. The cook offers up to eight dishes and says how much time there is, and everyone ticks what they'd enjoy. The app suggests the menu of up to three dishes that fits the time and covers the most people, and names anyone left out. The cook can give those people a stand-in, from the menu or from the shelf. Once a menu is confirmed, the app shows what goes in each tin.

A helper ticks for a child or a grandparent who has no phone. People can skip days, leave the cook a private note, and see who has been left out over the past month. Each person also has a list of tastes: a dish that's marked "usually" counts as ticked, and one that's marked "never" is kept out of their tin.

**Don't rely on "never" for an allergy.** It goes by name alone, and knows nothing of ingredients, so marking "Egg" doesn't keep out "Egg roll".

## Your first evening
You need Stet, and Node 22.15 or later. Run this in the project's folder, which starts the app and adds the cook:

    ADMIN_EMAIL=meera@example.com ADMIN_PASSWORD=choose-your-own stet run --watch

1. Open http://127.0.0.1:8081, and sign in with that address and password.
2. Go to Household, and invite Rohan at rohan@example.com. With no mail settings, his link is printed in the terminal. Copy it without its quotes into a private window, set a password, and sign in there as Rohan.
3. Back in the cook's window, add Dadi as someone with no phone, and choose Rohan to tick for her.
4. Go to Tiffins, press "Offer dishes", enter 45 minutes and press "Choose dishes". Add Poha (15 minutes), Thepla (25) and Pulao (30).
5. As Rohan, tick Pulao, and then tick Thepla under "For Dadi". The two don't fit in 45 minutes, so the app suggests just Thepla, and says that Rohan isn't covered.
6. Under "For me", tick Poha too. The suggestion becomes Poha and Thepla, which cover both in 40 minutes.
7. As the cook, press "See the ticks", "Review and confirm" and "Confirm the menu". That's final. Both windows now show Poha in Rohan's tin and Thepla in Dadi's, and the cook can tick off each tin as it's packed.

## Editing tastes
In Household, open a person's options and choose "Edit tastes". A comma, a semicolon, a tab or a line break ends a name, so put a name that has a comma in straight double quotes, as in `"Dal, rice"`. Click a saved name to correct it. The dialog has three limits:
- Curly quotes don't protect a comma, so `“Dal, rice”` becomes two names.
- A pasted list of new names is saved one name at a time. If the list fills up or the tab is closed partway, only the first names are saved.
- A screen reader is told "Added" before a name is saved, even if it's then refused.

## How far you can trust it
NOTES.md has the rules. The proofs are about what the server is sent, saves and replies, in calls that return. They trust Stet's store, accounts and Unicode tables.

**These are proved:**
- On a day that's open for ticks, the suggested menu fits the minutes, and no menu that fits covers more people, or as many in less time. There's a suggestion whenever a menu that fits would cover someone, and it names just those whom it leaves out.
- A confirmed menu is one to three offered dishes that fit the minutes. Just those who want a tiffin get a tin, which holds the menu's dishes for which their ticks count. Only a tin with none of those can have a stand-in.
- No tin is confirmed holding anything that its owner has marked "never" at that moment. If they mark it later, the day's reply warns of it until that day has passed.
- A confirmation saves exactly the tins that the cook's page sent, and they never change afterwards. Nothing that's saved for a day changes after its midnight in Mumbai.
- Only a cook changes an offer, confirms a menu, marks a tin as packed, or adds or removes a person, though the setting ADMIN_EMAIL also adds a cook. An invitation never turns one person into another.
- A person's ticks, skips, tastes and notes are changed only by them or, if they have a helper, only by that helper or a cook.
- A tick or a mark that's accepted is saved as asked. So is a range of skips, apart from its confirmed days, and it loses no tick.
- Removing a mark takes only the one that the page says it showed, and a correction is saved whole or not at all.
- A saved note can be opened only for that person, their helper or a cook. The household's list has no email addresses unless a cook asks for it.

`stet prove --list-claims` lists these and the finer points.

**These aren't proved, but are checked as each change is saved,** and a change that breaks one saves nothing:
- A day offers at most eight dishes, and a list of tastes has at most 50 names.
- A tick always stands for the same dish, and a new dish inherits no ticks or unticks.
- Only a cook gives a role, and only someone who has accepted and hasn't left is made a cook. Whoever leaves or comes back does so as family.
- No invitation stays open once the cook who is saved as its sender has stopped being one.
- A person is added without a helper just if they have an account, and isn't removed while they have one.

**These are only tested:**
- The page shows what the server replied, and sends what was typed or chosen. That includes how "Edit tastes" reads commas and quotes, and that only "Confirm the menu" confirms.
- Names are tidied, and those that look the same count as one. Every rule on names or marks depends on that, even the proved ones.
- The checks above let every fair change through.
- Visitors are kept out, signing in works, and the right invitations are withdrawn when a cook goes.
- The last tie-break between menus, the favourites, the history and the count of packed tins are right.
- The app copes with races, stale screens, lost replies, restarts and an earlier release's data.

## Changing the code
Start at src/state.stet, which has the saved data. src/state/eaters.stet works out who wants what, src/menus.stet chooses the menu, share/lunch.stet fills the tins, and src/access.stet says who may do what. The screens are in site/src/. AGENTS.md says what to keep in mind, and where each thing is tested.

To check a change, run `stet prove --thorough` and `stet test --thorough --scripts`. If a saved type changes, run `stet accept`.

The page uses Stet's look, data table, dialogs, tabs, menus, drafts, toasts, avatars and icons. It leaves out the combobox's MultiSelect, which misreads a name that has a double quote and splits a saved name at its commas, so tastes use site/src/name_field.stet. Ticks use large checkboxes, which are quicker on a phone and have room to say who else ticked. Days to skip use the browser's own date fields.

## Putting it online
Stet's pages are experimental. For a hosting service, run `stet release --verify --target x86_64-linux-gnu` and then `stet deploy docker`, which adds a Dockerfile and out/backup. Ship everything in out/, and give it these settings. `stet doc DEPLOY BACKUPS` has the rest.
- HOST=0.0.0.0 serves other machines, and PORT is 8080 by default. HOSTS lists the names that people call it by, separated by commas, such as tiffin.example.com or a router's nas.lan. The server refuses any other, apart from an address or a local name such as localhost.
- STET_BEHIND_PROXY=https says that a proxy in front of it handles TLS. With no proxy, as on a local network, set it to `none`. Passwords and cookies then travel unencrypted.
- DATA is the folder that it saves in, which has to be on a disk that lasts. After the first start, set DATA_THERE=1, so that it won't start empty if that disk is missing.
- ADMIN_EMAIL and ADMIN_PASSWORD add the cook. Use an address that's yours, since its mail can reset the password. If no cook can sign in, a new address adds another.
- SMTP is the mail relay's HOST:PORT, and SMTP_LOGIN is user:password@HOST if it needs a login. MAIL_FROM is the sender's address, and SITE_URL is where a mail's links lead.

Back up DATA with `out/backup --from FOLDER --to NEW_FOLDER`, and never with cp.

## Upgrading from an earlier release
Back up DATA first, since an earlier release may not start on what this one saves. Afterwards, reload any page that was left open.
- An upgrade withdraws no invitations. One that was saved without its sender works until any cook next stops being one, or its week is up, and an invitee who had already been made a cook would get in as one. So look at who is marked "Invited" in Household, and withdraw any that you don't expect.
- A cook who left under an earlier release isn't shown as one, and returns as family.
- If the release had no tastes, everyone starts with an empty list. It kept no unticks either, so a dish that was unticked then counts once it's marked "usually".
- An upgrade changes no marks. If Household shows a name in double quotes, such as `Never: "Dal, rice"`, those were saved as part of it, and it doesn't match that dish. Click it in "Edit tastes", and delete the quotes.
- An empty tin that was marked as packed isn't counted as packed.
- People who already share a name have to change it before their habit can be changed.
