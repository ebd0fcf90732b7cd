# Notes
One server holds one household. It may have several cooks, and "the cook" means any of them.

## Rules that must always hold
People:
- A visitor sees nothing of the household, and gets in only by the cook's invitation. Everyone in the household sees the dishes, ticks, tastes, suggested menu and tins.
- Only the cook offers dishes, sets the minutes, confirms a menu, marks a tin as packed, adds or removes people, changes their roles and sees their email addresses. A cook can demote or remove another, but not themselves.
- Nobody else, not even the cook, changes the ticks, skips, tastes or notes of someone who has an account. Someone without one has a helper, and only that helper or the cook changes theirs.
- A note is read only by the cook and by whoever may now tick for that person, even if it was written before their time. A confirmed tin's note always reaches the cook.
- An invitation never turns one person into another. Inviting a different name at an address whose invitee hasn't accepted is refused, and nothing is saved or mailed. The reason names that invitee, and suggests adding the other as someone with no phone.
- Only someone who has accepted, and hasn't left, can be made a cook. Whoever leaves or is welcomed back does so as family, and nobody is a cook again until a cook makes them one.
- When someone stops being a cook, each of their invitations that hasn't been accepted is withdrawn at once. Those who have accepted stay, with their roles.

Tastes and skips:
- Each person has up to 50 dish names, each marked "usually" or "never", and a new mark replaces that name's old one. A "never" goes only when someone removes or corrects that very mark, gives that dish a new one, or removes that person.
- Removing or correcting a mark takes only the mark that the screen showed. If the name has the other mark by then, that one stays. A correction is saved whole or not at all, and works on a full list.
- Marks apply at once to every open day and to no other, and never ask for a tiffin. A "usually" dish counts as ticked unless it was last unticked for that day, before or after it was marked. A "never" dish can't be ticked, and an earlier tick neither counts nor shows until the mark goes.
- No tin is confirmed holding anything that its owner has marked "never" at that moment.
- Skipping a range of days gives that person no tin from the first to the last, even if they had asked for one or nothing is on offer yet. Cancelling has each skipped day in the range follow their habit again, and keeps each request for a tiffin. Neither changes a confirmed day, or anything else.

Menus:
- A day offers at most eight dishes. A menu has one to three of them, none twice, and their minutes add up, however many tins there are.
- The suggested menu fits the cook's minutes and covers the most people, with the quicker menu winning a tie. A person is covered if they have a tick that counts for one of its dishes.
- Nobody misses lunch unnoticed. Everyone who wants a tiffin and isn't covered is named, even if they ticked nothing or have a stand-in. The review's "No tin:" line names all the others who haven't left, in order of name, and is shown only if there are any.
- The cook may confirm any menu that fits, and no other. That takes a press of "Confirm the menu" itself, by pointer or keyboard, and Enter in a field never does it.
- Everyone who wants a tiffin gets a tin, which holds just the menu's dishes for which their ticks count. An uncovered tin holds one stand-in or is empty, and an empty tin can't be marked as packed.
- A stand-in is one of the menu's dishes, or something from the shelf, which takes no minutes and doesn't share a name with a dish on offer. It covers nobody, so the suggestion, hint and comparison ignore it.
- A confirmed day's menu, tins, stand-ins, dishes, minutes and ticks never change, and nothing about a day changes once it has passed, not even a note. Neither day has a comparison, and one that passed unconfirmed has no eaters, suggestion or hint.

## Other rules that you'd notice
Days and dishes:
- Days follow Mumbai's clock, wherever the server or the phone is. The cook can plan today and the six days after it. The first screen shows today until noon if today has an offer, and otherwise tomorrow.
- Minutes are whole numbers from 1 to 1,440. A dish that takes longer than the cook has stays on offer, marked, and is in no menu.
- A dish's minutes can be changed, but not its name. A removed dish loses its ticks and unticks, even if that name is offered again.
- The cook's favourites are the dishes of the latest 60 offers, with their latest minutes, followed by twelve Mumbai classics.

Names:
- A name has up to 40 characters. No two people share one, and nor do two of a day's dishes.
- Names count as the same if they differ only in case, extra spaces or invisible characters. A look-alike from another alphabet, or a curly apostrophe for a straight one, makes a new name.
- A name on a list of tastes needn't have been offered, and is spelled as it was last marked.
- In "Edit tastes", straight double quotes around a whole name aren't part of it, and any other quotes are, as in `6" sub`. A saved name that has a comma or a semicolon is corrected as one name. One overlong name refuses a whole pasted list.

The household:
- The first cook is called "Cook" and takes no tiffin, until they change that. One whom a later ADMIN_EMAIL adds is "Cook 2", or the next free number, if that name is taken.
- A person's name, and their habit of taking a tiffin or not, can be changed by them, their helper or the cook.
- An invitee takes a tiffin from the moment they're invited. Inviting the same name again sends a new link, takes that spelling and makes the invitation that cook's, while a link that they ask for themselves doesn't. The cook isn't told of an invitation that can't be delivered.
- The page asks before someone whom it shows as a cook is removed or made family, and names the invitations that will end and the cooks who will remain. An invitation that's sent meanwhile ends too.
- Someone who leaves keeps their ticks, skips and tastes for their return, but their ticks and skips aren't counted or shown. Only the cook ticks for those whom they helped, until they're back or another helper is chosen.
- If someone with no account is removed, their confirmed tins stay, with any warnings and notes. Their other notes are no longer shown, and their tastes are dropped, even if they're then invited.

Ticks and skips:
- Each day follows a person's habit, unless they say otherwise. Ticking a dish asks for a tiffin, and unticking one says nothing about that. The ticks of someone who skips a day aren't counted or shown until they want a tiffin again.
- A dish can be marked from its card on an open day. A "usually" dish is labelled as usual wherever its tick counts, and a "never" is shown on its owner's ballot alone.
- A range is skipped or cancelled from Household. Both days have to be from today to 30 days after it, and in order. If a confirmed day keeps a tin or a skip against the request, the form names that day and stays open, and nobody else is told.
- Household shows everyone each person's skipped days from today on, however they were skipped, as in "Skipping: 2 March to 4 March, 8 March". A day that only follows their habit isn't listed.
- A note has up to 200 characters, and can be changed until its day has passed. It's shown on a day that's confirmed, or is open and has dishes. A half-written one stays on that device until it's saved or canceled, or its writer signs out, and may go when their session ends.

Choosing and confirming:
- If menus tie on people and on minutes, the one with fewer dishes wins, and then the one whose dishes were offered first. Nothing is suggested until a menu that fits would cover someone.
- If more time would cover more people, a hint gives the least time that would, and the menu that would then be suggested. The cook has a button to allow that time, unless it's over 1,440 minutes.
- The review shows what each uncovered person did tick. It proposes the menu's most ticked dish that they haven't marked "never", or the first offered in a tie, or else an empty tin with a warning. The cook may choose another dish, the shelf or nothing, and the review keeps each choice while it's still allowed, until it's closed.
- A confirmation is refused, with the reason, if the tins have changed since the cook saw them or a stand-in isn't allowed. So is a tick that comes after it.
- A tin and the chat message show a stand-in as "Poha (stand-in)". A dish's count of tins includes its stand-ins, and the cooking list says what's needed from the shelf, and for whom. An empty tin is left out of both numbers in "2 of 3 packed".
- A confirmed tin warns of anything in it that its owner has since marked "never", until its day has passed or the mark has gone. The chat message has no warnings.
- Past lunches gives each person's days covered, days with a stand-in and days with an empty tin. Whoever was uncovered most often comes first.
