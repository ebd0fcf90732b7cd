# Notes

## Open questions
- **What about the invitations of a cook who went before senders were saved?** Nothing shows which were theirs, so like any with no known sender, they work until a cook next stops being one, or their week is up. An invitee who had already been made a cook would get in as one. After upgrading, look at who is marked "Invited" in Household, and withdraw any that you don't expect. They could all be withdrawn at the upgrade instead, though the honest ones would then have to be sent again.

## Rules that must always hold
One server holds one household.

Who may see and do what:
- A visitor sees nothing of the household, and gets in only by the cook's invitation.
- Everyone in the household sees the dishes, who ticked what, the suggested menu and the tins.
- Only the cook offers dishes, says how much time there is, confirms a menu and marks a tin as packed.
- There may be several cooks, and "the cook" means any of them. Each can demote or remove another, but not themselves.
- Only the cook adds people, removes them, changes their roles and sees their email addresses.
- Only someone who has accepted their invitation, and hasn't left, can be made a cook.
- Nobody can accept an invitation whose sender has since stopped being a cook. When a cook leaves or is made family, each of their invitations that hasn't been accepted is withdrawn at once. Those who have accepted stay, with their roles.
- Someone who stops being a cook is never one again until a cook makes them one. So whoever is welcomed back returns as family, however long ago they left, and someone who has left isn't shown as a cook.
- Nobody ticks for someone who has an account, not even the cook. Someone without one, such as a small child, has a helper, and only that helper or the cook ticks for them.
- A note about someone's tin is written only by those who may tick for them, and read only by those and the cook. A confirmed tin's note always reaches the cook.
- A new cook reads the earlier notes, and a new helper that person's. A past day's notes stay, and nobody can erase them.

Menus:
- A day offers at most eight dishes, each with its preparation minutes.
- A menu has one to three of that day's dishes, and none twice. Their minutes add up, however many tins there are.
- The suggested menu fits the cook's minutes, and no menu that fits covers more people. A person is covered if they ticked one of its dishes.
- Of the menus that cover equally many, the quicker one is suggested.
- Everyone who wants a tiffin and isn't covered is named.
- A confirmed menu fits the cook's minutes. The cook may confirm any menu that does, and not only the suggested one.
- Everyone who wants a tiffin gets a tin, which holds just the menu's dishes that they ticked. So an uncovered person's tin stays empty, for now.
- Nobody misses lunch unnoticed. When the cook reviews the tins before confirming, a line "No tin:" names everyone in the household who'll get none that day, in the order of their names. It leaves out those who have left, and isn't shown if it would name nobody.
- A confirmation can't be taken back. A confirmed menu and its tins never change, and nor do that day's dishes, minutes or ticks.
- Nothing about a day changes once it has passed. A day that passed unconfirmed never shows a menu: the server gives no eaters, suggestion, hint or comparison for it. A confirmed day has no comparison either.

## Other rules that you'd notice
- Days follow Mumbai's clock, wherever the server or the phone is. The cook can plan today and the six days after it.
- The first screen shows today until noon if today has an offer, and otherwise tomorrow.
- Minutes are whole numbers from 1 to 1,440. A dish may take longer than the cook has: it stays on offer, marked, and is in no menu.
- No two of a day's dishes share a name. A dish's minutes can be changed, but not its name, since people have ticked that.
- No two people share a name. A person's name, and whether they usually take a tiffin, can be changed by them, their helper or the cook. The cook may change anyone's habit, since people go away without saying.
- Names of people or of dishes count as the same if they differ only in case, extra spaces or invisible characters. A letter from another alphabet that looks alike still makes a new name. People who already share a name have to change it before their habit can be changed.
- The first cook is called "Cook" and takes no tiffin, until they change that. One whom a later ADMIN_EMAIL adds starts the same way, as "Cook 2" or the next free number if "Cook" is taken.
- If menus tie on people and on minutes, the one with fewer dishes wins, and then the one whose dishes were offered first.
- Nothing is suggested until a menu that fits would cover someone.
- If more time would cover more people, a hint gives the least time that would, and the menu that would then be suggested.
- Each day, a person wants a tiffin if that's their habit, unless they say otherwise. Ticking a dish asks for one. The ticks of someone who skips a day or has left don't count and aren't shown, but return if they ask for a tiffin again or are welcomed back.
- A removed dish loses its ticks, even if a dish of that name is offered again.
- Someone who wants a tiffin and has ticked nothing counts as uncovered.
- A confirmation is refused if the tins have changed since the cook saw them. A tick that comes after it is refused too, and each is told why.
- A note has up to 200 characters. It isn't part of what's confirmed, so it can be changed until its day has passed. The page shows notes on a day that's confirmed, or is open and has dishes on offer.
- A half-written note stays on that device until it's saved or canceled, or its writer signs out.
- If someone with no account is removed, their confirmed tins stay, and the cook can still read the notes on those. Their other notes are no longer shown.
- The cook's favourites are the dishes of the latest 60 offers, with their latest minutes, followed by twelve Mumbai classics.
- Someone who is invited counts as taking a tiffin from then on, even before they choose a password. Inviting them again sends a new link, and the invitation then belongs to the cook who sent that. A link that they ask for themselves leaves it with the same cook.
- The page asks before a cook is removed or made family, and names the invitations that will end and the cooks who will remain. An invitation that's sent while that question is open ends too.
- If a helper leaves, only the cook ticks for that person until the cook chooses another helper, or welcomes that one back.
