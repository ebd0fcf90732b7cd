# Notes

## Open questions
None.

## Rules that must always hold
One server holds one household.

Who may see and do what:
- A visitor sees nothing of the household, and gets in only by the cook's invitation.
- Everyone in the household sees the dishes, who ticked what, each person's tastes, the suggested menu and the tins.
- Only the cook offers dishes, says how much time there is, confirms a menu and marks a tin as packed.
- There may be several cooks, and "the cook" means any of them. Each can demote or remove another, but not themselves.
- Only the cook adds people, removes them, changes their roles and sees their email addresses.
- An invitation never turns one person into another. Inviting a different name at an address whose invitee hasn't accepted is refused, and nothing is saved or mailed. The reason names that invitee, and says that the other can be added as someone with no phone.
- Only someone who has accepted their invitation, and hasn't left, can be made a cook.
- Nobody can accept an invitation whose sender has since stopped being a cook. When a cook leaves or is made family, each of their invitations that hasn't been accepted is withdrawn at once. Those who have accepted stay, with their roles.
- Someone who stops being a cook is never one again until a cook makes them one. So whoever is welcomed back returns as family, however long ago they left, and someone who has left isn't shown as a cook.
- Nobody ticks for someone who has an account, not even the cook. Someone without one, such as a small child, has a helper, and only that helper or the cook ticks for them.
- Only those who may tick for a person change their tastes, skip days for them, or cancel their skips.
- A note about someone's tin is written only by those who may tick for them, and read only by those and the cook. A confirmed tin's note always reaches the cook.
- A new cook reads the earlier notes, and a new helper that person's. A past day's notes stay, and nobody can erase them.

Tastes:
- Each person has a list of up to 50 dish names, each marked "usually" or "never". A new mark replaces that name's old one. The list survives leaving and being welcomed back.
- A "never" goes only when someone removes or corrects that very mark, gives that dish a new one, or removes that person.
- Removing a mark, by × or by "No mark", removes only the mark that its screen showed. If the name has the other mark by then, that one stays.
- A correction is saved whole or not at all, with no moment at which neither name is marked. It works on a full list.
- Marks apply at once to every open day, and to no other.
- A "usually" dish counts as ticked, unless that person has unticked it for that day, before or after marking it.
- A mark never asks for a tiffin. Habits and skips stand.
- Ticking a "never" dish is refused, with the reason. An earlier tick neither counts nor shows while the mark stands, and returns afterwards.
- No tin is confirmed holding anything that its owner has marked "never" at that moment.

Skips:
- Skipping some days gives that person no tin from the first to the last, both included, whether or not anything has been offered yet. Each day becomes an ordinary skip, and replaces any earlier request for a tiffin.
- Cancelling has each skipped day in the range follow their habit again, however it was skipped. A day on which they've asked for a tiffin stays as it is.
- Neither changes a day that's already confirmed.
- Skipping and cancelling touch no other person and no day outside the range, and lose no tick, untick, mark, note or habit.

Menus:
- A day offers at most eight dishes, each with its preparation minutes.
- A menu has one to three of that day's dishes, and none twice. Their minutes add up, however many tins there are.
- The suggested menu fits the cook's minutes, and no menu that fits covers more people. A person is covered if they have a tick that counts for one of its dishes.
- Of the menus that cover equally many, the quicker one is suggested.
- Everyone who wants a tiffin and isn't covered is named.
- A confirmed menu fits the cook's minutes. The cook may confirm any menu that does, and not only the suggested one.
- Everyone who wants a tiffin gets a tin, which holds just the menu's dishes for which their ticks count. An uncovered person's holds one stand-in, or is empty.
- A stand-in is one of the menu's dishes, or something from the shelf, which takes no minutes and doesn't share a name with a dish on offer that day.
- A stand-in never counts as covering anyone, and never replaces a dish that they ticked. That person is still named as not covered, and the suggestion, hint and comparison ignore stand-ins.
- An empty tin can't be marked as packed.
- Nobody misses lunch unnoticed. When the cook reviews the tins before confirming, a line "No tin:" names everyone in the household who'll get none that day, in the order of their names. It leaves out those who have left, and isn't shown if it would name nobody.
- A menu is confirmed only by pressing "Confirm the menu" itself, by pointer or keyboard. Enter in a field keeps what's there.
- A confirmation can't be taken back. A confirmed menu and its tins never change, stand-ins included, whatever is marked later. Nor do that day's dishes, minutes or ticks.
- Nothing about a day changes once it has passed. A day that passed unconfirmed never shows a menu: the server gives no eaters, suggestion, hint or comparison for it. A confirmed day has no comparison either.

## Other rules that you'd notice
- Days follow Mumbai's clock, wherever the server or the phone is. The cook can plan today and the six days after it.
- The first screen shows today until noon if today has an offer, and otherwise tomorrow.
- Minutes are whole numbers from 1 to 1,440. A dish may take longer than the cook has: it stays on offer, marked, and is in no menu.
- No two of a day's dishes share a name. A dish's minutes can be changed, but not its name, since people have ticked that.
- No two people share a name. A person's name, and whether they usually take a tiffin, can be changed by them, their helper or the cook. The cook may change anyone's habit, since people go away without saying.
- Names of people or of dishes count as the same if they differ only in case, extra spaces or invisible characters. A letter from another alphabet that looks alike still makes a new name, and straight and curly apostrophes make different names. People who already share a name have to change it before their habit can be changed.
- The first cook is called "Cook" and takes no tiffin, until they change that. One whom a later ADMIN_EMAIL adds starts the same way, as "Cook 2" or the next free number if "Cook" is taken.
- If menus tie on people and on minutes, the one with fewer dishes wins, and then the one whose dishes were offered first.
- Nothing is suggested until a menu that fits would cover someone.
- If more time would cover more people, a hint gives the least time that would, and the menu that would then be suggested.
- Each day, a person wants a tiffin if that's their habit, unless they say otherwise. Ticking a dish asks for one. The ticks of someone who skips a day or has left don't count and aren't shown, but return if they ask for a tiffin again or are welcomed back.
- Days are skipped, and skips cancelled, from Household. Both days have to be from today to 30 days after it, and the last can't come before the first. Otherwise it's refused, with the reason, and nothing is saved.
- If a confirmed day keeps a tin that was to be skipped, or a skip that was to be cancelled, the form names that day and stays open. Only that form says so: the range leaves that day as it is, and changes the others.
- Household shows everyone the skipped days, from today on, of each person who hasn't left, as in "Skipping: 2 March to 4 March, 8 March". That includes a skip made with the day's own switch, or on a day that's since been confirmed, but not a day that only follows their habit. Skips return with someone who is welcomed back.
- A removed dish loses its ticks and its unticks, even if a dish of that name is offered again.
- A name on a list of tastes, or from the shelf, has the same limits as a dish's and compares in the same way. One on a list needn't have been offered, and is spelled as it was last marked.
- In "Edit tastes", a comma, a semicolon, a tab or a line break ends a name, unless that name is in double quotes. Straight double quotes around a whole name aren't part of it, and any other quotes are, as in `6" sub`. The dialog says how to enter a comma. One overlong name refuses a whole pasted list.
- If a name has been given the other mark since it was shown, correcting it leaves that mark, and adds only the names that differ from it.
- A saved name that has a comma or a semicolon is corrected as one name. A mark that an earlier release saved with its quotes keeps them until it's corrected.
- Tastes are changed from Household, or from a dish on an open day. A "usually" dish is labelled as usual wherever its tick counts. A "never" dish's card says whose mark it is, on that person's ballot alone.
- Unticking a dish says nothing about wanting a tiffin, so that day still follows the person's habit. Ticking it again takes the untick back.
- Someone who wants a tiffin and has ticked nothing counts as uncovered.
- The cook's review shows what each uncovered person did tick, and proposes a stand-in: the menu's dish with the most ticks that count, among those they haven't marked "never". A tie goes to the dish offered first. If none is allowed, the tin is proposed empty, with a warning. The cook may choose another of the menu's dishes, name something from the shelf or leave the tin empty.
- A confirmation is refused if the tins have changed since the cook saw them, or if a stand-in is marked "never" by that person or is for someone who's covered. A tick that comes after it is refused too, and each is told why.
- While the review is open, it keeps each of the cook's choices that's still allowed, and any other gives way to the proposal. Closing it forgets them.
- A confirmed tin and the chat message say, for example, "Poha (stand-in)". A dish's count of tins includes its stand-ins, and the cooking list shows what's needed from the shelf, and for whom.
- An empty tin is left out of both numbers in "2 of 3 packed", even if an earlier release marked it as packed.
- A confirmed tin that holds something which its owner has since marked "never" shows a warning, until its day has passed or the mark has gone. The chat message has no warnings.
- Past lunches gives each person's days covered, days with a stand-in and days with an empty tin. Whoever was uncovered most often comes first, with or without a stand-in.
- A note has up to 200 characters. It isn't part of what's confirmed, so it can be changed until its day has passed. The page shows notes on a day that's confirmed, or is open and has dishes on offer.
- A half-written note stays on that device until it's saved or canceled, or its writer signs out. It may also go when their session ends, which is right for a shared phone.
- If someone with no account is removed, their confirmed tins stay, with any warnings, and the cook can still read the notes on those. Their other notes are no longer shown, and their tastes are dropped, even if they're then invited.
- The cook's favourites are the dishes of the latest 60 offers, with their latest minutes, followed by twelve Mumbai classics.
- Someone who is invited counts as taking a tiffin from then on, even before they choose a password. Inviting them again under the same name, as names compare, sends a new link and takes that spelling, and the invitation then belongs to the cook who sent that. A link that they ask for themselves leaves it with the same cook.
- The cook isn't told of an invitation that can't be delivered.
- The page asks before someone whom it shows as a cook is removed or made family, so a screen that's behind may not ask. It names the invitations that will end and the cooks who will remain. An invitation that's sent while that question is open ends too.
- If a helper leaves, only the cook ticks for that person until the cook chooses another helper, or welcomes that one back.
