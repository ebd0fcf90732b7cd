# Reviews
These are as they were written. Bugs 1 to 3 have since been fixed, and so have Enter confirming a menu and a second invitation replacing a person. The owner settled bug 4 and the other questions with no change, and NOTES.md and README.md say what holds.

## 8 January 2027, of a8dabe9
Two bugs, both in Household's "Edit tastes". Each can put a "never" dish in someone's tin with no warning. Both were seen in Chromium.

The cases start from `family()` in src/ticks.tests. It's Monday 1 March, Tuesday offers Poha, Thepla, Pulao and Sandwich, and Rohan helps Dadi and Kabir.

### Bug 1: a name in double quotes keeps its quotes, so its mark matches no dish
- **Input:** The cook also offers `Dal, rice` (10 min), and Rohan ticks it for himself. In Kabir's "Edit tastes", he types `"Dal, rice"` under Never, with the quotes, and presses Enter. The cook presses "Review and confirm", and then "Confirm the menu".
- **Right answer:** Dal, rice is marked "never" for Kabir, and his tin is proposed empty. NOTES.md gives double quotes as the way to enter a name that has a comma, and says that no tin is confirmed holding what its owner has marked "never".
- **What it did:** It saved the name with its quotes. Household says `Never: "Dal, rice"`, which looks right, but the review proposes "Dal, rice (stand-in)" for Kabir, and his tin is confirmed with it. There's no warning before or after.
- Pasting the name does the same, and without the quotes it becomes `Dal` and `rice`. So neither way of entering it in Household marks that dish. A saved `Dal, rice` is also split in two if its chip is clicked and corrected.

### Bug 2: removing a dish from Usually erases a "never" that has just been saved for it
- **Input:** Isha has Poha under Usually, and Rohan has ticked Poha for himself. Her requests take a second (`:late_request(1s)`). To move the dish, she types Poha under Never, presses Enter, and presses × on the Poha that's still shown under Usually. The cook then confirms the suggestion.
- **Right answer:** Poha is "never" for Isha. She added that mark, and removed only the "usually".
- **What it did:** The "never" was saved and then erased, with no notice, which left Poha in neither list. Her tin was confirmed with "Poha (stand-in)". The mark is also lost with a delay of 200 ms, if she goes straight from typing to the ×.
- It erases other people's marks too. The cook has Kabir's tastes open, with Poha under Usually, and goes offline. Rohan marks Poha "never" for Kabir. The cook presses × on the usual Poha, and is back online three seconds later. Rohan's "never" is gone, neither is told, and Kabir's tin is confirmed with Poha.

### For the owner to decide
Each of these was seen, and could hurt someone, but may be meant.
- **Enter confirms the menu for good.** In the review, the cook types "Banana" from the shelf for Dadi and presses Enter. That confirms the day, though the cook hadn't yet chosen for Kabir or Rohan. Should only the button confirm?
- **A second invitation to the same address replaces the first person.** The cook invites Dada, and then Dadi, at an address that they share. Both seem to be accepted, but Dada has been renamed Dadi, so he has no tin and isn't on the "No tin:" line. Should the page ask first?
- **"Never" needs the exact name.** With "Egg" marked, Kabir was proposed Egg roll as a stand-in, as README.md warns. Less plainly, `Dadi's poha` doesn't match `Dadi’s poha`, and which apostrophe is typed depends on the keyboard. Should those count as one name?
- **Only the person who skips is told that a confirmed tin stays.** After Rohan skips 2 to 4 March for Kabir, with Tuesday confirmed, the cook's tins and the chat message still have Kabir's with no remark. This bears on the open question in NOTES.md.
- **The chat message has no "never" warning.** If Isha marks Poha after the confirmation, her tin shows the warning, but the copied message just says "Isha: Poha and Sandwich".
- **A past note can't be erased, and a new helper can read it,** as NOTES.md says. Isha, made Kabir's helper on Wednesday, was sent the note that Rohan wrote for Tuesday.
- **After an upgrade, an invitation with no known sender still works** until a cook next stops being one, as README.md says and src/old_data.tests shows. Should the upgrade withdraw them?

### What else was tried, with nothing wrong
- On the built server: a visitor, someone answering for another, a repeated call, twelve dishes added at once, the ends of the range of skips, a kill and a restart, and ADMIN_EMAIL set to an invitee's or a family member's address. With 43 people, 40 of them with 50 marks, and eight dishes with the longest names, a day's reply took 23 ms.
- On the page: closing the skip form while it saves, reloading it and pressing it twice; changing day during a slow save; a screen left open over midnight, and a review over noon; dishes removed during a review; a helper replaced while writing a note; odd minutes and dates; an expired invitation; and six runs of 150 random steps.
- The page and the server agreed on which names match, for Devanagari, Greek, "ß", accents, emoji and markup.

## 8 January 2027, second review, of 7860df8
Two more bugs, both seen in Chromium. The first can put a "never" dish in someone's tin, though only on a poor connection, and the second is small. The code is as the review above found it, so its two bugs are still open. These cases also start from `family()`.

### Bug 3: correcting how a "never" is written can erase it
- **Input:** Kabir has `poha` under Never, and Rohan has ticked Poha for himself. In Kabir's "Edit tastes", Rohan clicks that chip, corrects it to `Poha` and presses Enter. The reply is slow (`:late_reply(1s)`), and 200 ms later he closes the tab, or goes offline for a minute. The cook then confirms the suggestion.
- **Right answer:** Poha is "never" for Kabir throughout, whether or not the correction is saved, and his tin is proposed empty. NOTES.md counts the two spellings as one name, and nobody asked to clear its mark.
- **What it did:** It left Kabir with neither spelling, and his tin was confirmed with "Poha (stand-in)", with no warning to the cook. Rohan is told only that his change may not have been saved, and not that the old mark has gone.
- A correction that does get saved also leaves the dish unmarked for a while. With `:lost_request(3)` and `only: "never"`, the cook confirmed during the retries, and Kabir's tin had Poha. Its warning came only once the tin couldn't be changed.

### Bug 4: a half-written note is erased when its writer's session ends
- **Input:** Isha types "Upset stomach" as her note for Tuesday, and doesn't save it. She changes her password on another device. Back on the first, she reloads the page or opens it again, and signs in.
- **Right answer:** The note is still in its form. NOTES.md says that it "stays on that device until it's saved or canceled, or its writer signs out", and she did none of those.
- **What it did:** The text was gone, and the page said only "Your last change may not have been saved before you left". If that's wanted, for the sake of shared phones, then it's NOTES.md that's wrong.

### For the owner to decide
Each of these was seen, and could hurt someone, but may be meant.
- **A child who gets an account loses their "never" list.** Inviting Kabir is refused while his name is taken, so the cook removes him and invites him. The question doesn't mention his tastes, and his next tin was confirmed with the Poha that he'd had marked. Should they carry over, or the question say that they'll go?
- **One long name in a pasted list loses the whole list.** Pasting `Poha, Egg, Anything with peanuts or groundnut oil in it` under Never saves nothing, and empties the field. The notice says only "Name the dish in up to 40 characters", and goes at Enter, which the dialog says to press. Should the other names be saved, or the text stay?
- **The cook isn't told that an invitation can't be delivered.** When the mail relay refuses the address, the invitation is accepted, and that person stays "Invited" like any other. By NOTES.md they count as taking a tiffin meanwhile.
- **A screen that's behind removes a cook without asking.** While the cook is offline for five seconds, a second cook makes Rohan one, and he invites Nani. "Mark them as having left" then removes him and ends her invitation, without the question that NOTES.md promises.

### What else was tried, with nothing wrong
- On the built server: an upgrade from data that a build of 967f3c3 saved; a journal that's cut short, damaged or missing, each of which stops it with the reason; a data folder behind a link, and a second server on the same one.
- Mail: a relay that's down until after a kill and a restart, a refused address among good ones, fifteen invitations in a row, addresses in another case, SITE_URL with and without its last slash, withdrawing an invitation that has been accepted, and the link that `stet run --watch` prints.
- In Chromium: a double click or tap where "Confirm the menu" appears under "Review and confirm"; signing in, copying and drafts over plain http; a phone's width with ten tins and the longest names; a person renamed under an open dialog; a session that ends during a review; a reset while signed in, and one whose reply is lost; and notes at and over 200 characters.
- In the simulated browser: a draft that returns after someone else has saved that note, or after its day; a cook demoted during a review; ticks and marks made offline; a double press on a favourite; and addresses for days in the years 0 and 9999.

Backups weren't tried, since `stet deploy docker` needs Stet's extra tools, which weren't installed.
