# Reviews

## 8 January 2027, of a8dabe9
Two bugs, both in Household's "Edit tastes". Each can put a "never" dish in someone's tin with no warning. Both were seen in Chromium.

The cases start from `family()` in src/ticks.tests. It's Monday 1 March, Tuesday offers Poha, Thepla, Pulao and Sandwich, and Rohan helps Dadi and Kabir.

### Bug 1: a name in double quotes keeps its quotes, so its mark matches no dish
- **Input:** The cook also offers `Dal, rice` (10 min), and Rohan ticks it for himself. In Kabir's "Edit tastes", he types `"Dal, rice"` under Never, with the quotes, and presses Enter. The cook presses "Review and confirm", and then "Confirm the menu".
- **Right answer:** Dal, rice is marked "never" for Kabir, and his tin is proposed empty. NOTES.md gives double quotes as the way to enter a name that has a comma, and says that no tin is confirmed holding what its owner has marked "never".
- **What it did:** It saved the name with its quotes. Household says `Never: "Dal, rice"`, which looks right, but the review proposes "Dal, rice (stand-in)" for Kabir, and his tin is confirmed with it. There's no warning before or after.
- Pasting the name does the same, and without the quotes it becomes `Dal` and `rice`. So neither way of entering it in Household marks that dish. A saved `Dal, rice` is also split in two if its chip is clicked and corrected.

### Bug 2: removing a dish from Usually erases a "never" that has just been saved for it
- **Input:** Isha has Poha under Usually, and Rohan has ticked Poha for himself. Her requests take a second (`:late_request(1s)`). To move the dish, she types Poha under Never, presses Enter, and presses × on the Poha that's still shown under Usually. The cook then confirms the suggestion.
- **Right answer:** Poha is "never" for Isha. She added that mark, and removed only the "usually".
- **What it did:** The "never" was saved and then erased, with no notice, which left Poha in neither list. Her tin was confirmed with "Poha (stand-in)". The mark is also lost with a delay of 200 ms, if she goes straight from typing to the ×.
- It erases other people's marks too. The cook has Kabir's tastes open, with Poha under Usually, and goes offline. Rohan marks Poha "never" for Kabir. The cook presses × on the usual Poha, and is back online three seconds later. Rohan's "never" is gone, neither is told, and Kabir's tin is confirmed with Poha.

### For the owner to decide
Each of these was seen, and could hurt someone, but may be meant.
- **Enter confirms the menu for good.** In the review, the cook types "Banana" from the shelf for Dadi and presses Enter. That confirms the day, though the cook hadn't yet chosen for Kabir or Rohan. Should only the button confirm?
- **A second invitation to the same address replaces the first person.** The cook invites Dada, and then Dadi, at an address that they share. Both seem to be accepted, but Dada has been renamed Dadi, so he has no tin and isn't on the "No tin:" line. Should the page ask first?
- **"Never" needs the exact name.** With "Egg" marked, Kabir was proposed Egg roll as a stand-in, as README.md warns. Less plainly, `Dadi's poha` doesn't match `Dadi’s poha`, and which apostrophe is typed depends on the keyboard. Should those count as one name?
- **Only the person who skips is told that a confirmed tin stays.** After Rohan skips 2 to 4 March for Kabir, with Tuesday confirmed, the cook's tins and the chat message still have Kabir's with no remark. This bears on the open question in NOTES.md.
- **The chat message has no "never" warning.** If Isha marks Poha after the confirmation, her tin shows the warning, but the copied message just says "Isha: Poha and Sandwich".
- **A past note can't be erased, and a new helper can read it,** as NOTES.md says. Isha, made Kabir's helper on Wednesday, was sent the note that Rohan wrote for Tuesday.
- **After an upgrade, an invitation with no known sender still works** until a cook next stops being one, as README.md says and src/old_data.tests shows. Should the upgrade withdraw them?

### What else was tried, with nothing wrong
- On the built server: a visitor, someone answering for another, a repeated call, twelve dishes added at once, the ends of the range of skips, a kill and a restart, and ADMIN_EMAIL set to an invitee's or a family member's address. With 43 people, 40 of them with 50 marks, and eight dishes with the longest names, a day's reply took 23 ms.
- On the page: closing the skip form while it saves, reloading it and pressing it twice; changing day during a slow save; a screen left open over midnight, and a review over noon; dishes removed during a review; a helper replaced while writing a note; odd minutes and dates; an expired invitation; and six runs of 150 random steps.
- The page and the server agreed on which names match, for Devanagari, Greek, "ß", accents, emoji and markup.
