# Something in Every Tiffin

A household votes on tomorrow's packed lunches. The cook offers up to eight dishes and says how much time there is, and everyone ticks what they'd enjoy. The app compares every menu of up to three dishes, suggests the one that covers the most people, and names anyone left out. Once the cook confirms a menu, it shows what goes in each tin, ready to tick off in the morning.

A helper can tick for a child or a grandparent who has no phone. Anyone can skip a day or leave the cook a private note, and the past month shows who keeps being left out. NOTES.md has the rules.

## Starting it
It's written in Stet, and its tests and `stet run --watch` need Node 22.15 or later.

    ADMIN_EMAIL=meera@example.com ADMIN_PASSWORD=choose-your-own stet run --watch

Those two settings add the cook. Sign in with them at http://127.0.0.1:8081, and invite the family from Household. With no mail settings, each invitation's link is printed in the terminal. A cook can make someone else a cook too, and either can then demote or remove the other.

To check a change, run `stet prove --thorough` and `stet test --thorough --scripts`. If a saved type changes, run `stet accept`.

## What's proved, and what's only tested
Proved of the functions that choose a menu and fill the tins, for any dishes and ticks:
- The suggested menu is one to three of the dishes, and fits the minutes. No menu that fits covers more people, or as many in less time. There's a suggestion whenever a menu that fits would cover someone.
- Just those who ticked none of a menu's dishes are listed as uncovered.
- Each person gets one tin, with just the menu's dishes that they ticked.

Proved of every change that the server can save, and also checked as each is saved:
- Only the cook changes an offer, confirms a menu, marks a tin as packed, or adds or removes a person.
- A person's ticks and notes are changed only by them, or if they have no account, by their helper or the cook.
- A confirmed menu is one to three offered dishes that fit the minutes, and its tins are filled as above.
- A confirmed lunch never changes, and nor do that day's offer and ticks. Nothing about a past day changes.

It's also proved that the one function that can open a saved note gives it only to that person, their helper or the cook. The limit of eight dishes is checked whenever an offer is made or changed.

The rest is only tested. That includes finding who wants a tiffin and which of their ticks count, passing those to the suggestion, working out the date in Mumbai, signing in, giving roles, keeping visitors out and email addresses hidden, the order of the comparison, the hint about more time, the favourites, the history, and all that the page shows. The tests also try races, stale screens, lost replies and restarts. The proofs trust Stet's store and accounts.

## Reading the code
Start at src/state.stet, which has the saved data and names the rules that src/house_rules.stet spells out. src/menus.stet chooses the menu, share/lunch.stet fills the tins, and src/access.stet says who may do what. The screens are in site/src/, and the .tests files in src/ open them for several people at once.

The page uses Stet's look, data table, dialogs, tabs, menus, combobox, toasts, avatars and icons. It leaves out the combobox's MultiSelect for ticks, since eight large checkboxes are quicker on a phone and have room to say who else ticked each dish.

## Putting it online
Stet's pages are experimental.

For a hosting service, run `stet release --verify --target x86_64-linux-gnu` and then `stet deploy docker`, which adds a Dockerfile and out/backup. Ship everything in out/, and give it these settings. `stet doc DEPLOY BACKUPS` has the rest.
- HOST=0.0.0.0 serves other machines, and PORT is 8080 by default. HOSTS lists the names that people call it by, separated by commas, such as notes.example.com or a router's nas.lan or nas.fritz.box. The server refuses any other, apart from an address or a local name such as localhost.
- STET_BEHIND_PROXY=https says that a proxy in front of it handles TLS. With no proxy, as on a local network, set it to `none`. Passwords and cookies then travel unencrypted.
- DATA is the folder that it saves in, which has to be on a disk that lasts. After the first start, set DATA_THERE=1, so that it won't start empty if that disk is missing. Back it up with `out/backup --from FOLDER --to NEW_FOLDER`, and never with cp.
- ADMIN_EMAIL and ADMIN_PASSWORD add the cook. Use an address that's yours, since its mail can reset the password. If no cook can sign in, a new address adds another.
- SMTP is the mail relay's HOST:PORT, and SMTP_LOGIN is user:password@HOST if it needs a login. MAIL_FROM is the sender's address, and SITE_URL is where a mail's links lead.
