# Notes

## Open question
Should a sheet's row with a twin's former name go to that twin? Say that an older book has "Pat O'Brien", who used to be "Pat Smith", and "Pat O’Brien". Today a row for "Pat Smith" is skipped if either of them has its gift, and otherwise goes to whichever was added later, as do its details. That can be the wrong donor, against the rule under Imports.

## Rules that always hold
Who may see and do what:

- A visitor sees nothing, and nobody joins without a coordinator's invitation.
- A volunteer sees and changes only the donors who are assigned to them, and no count or refusal tells them of any other. A coordinator sees them all.
- Only a coordinator adds, renames, removes or assigns a donor, records or corrects a gift, sees the charity's totals, or changes the settings.
- A donor's volunteer or a coordinator logs a thank-you, an update or an answer, and records the donor's details and wishes.
- Only the donor's own volunteer opens a request. That may be a coordinator, if the donor is assigned to them.
- A coordinator can take back any entry or wish. A volunteer can strike out only their own thank-yous and updates, even those from a mailing that they logged as a coordinator, and their own request while it's open, on the day that they opened it. They can add a wish or postpone its day, but can't clear "never ask", or clear or bring forward a day that's after today, even while "never ask" is set.
- Only a coordinator sees or changes a mailing. A volunteer sees one only as an entry in their own donors' histories.
- Nothing that a volunteer saves can stop a signed-in coordinator from disabling them on the Team screen.

When a donor may be asked:

- Nobody is asked until a thank-you, and then an update, have both followed their latest gift. One entry follows another if it was logged later and isn't dated earlier.
- A gift that was recorded after a screen was drawn blocks a request from that screen.
- Nobody is asked before their welcome day, in the quiet time after their no, while an earlier request is open, or if they've said not to ask.

What the book keeps:

- While a donor is in the book, no entry of theirs is removed, moved or redated. A mistake is struck out, and stays on view. It's never brought back, but can be logged again.
- Every entry has the name of whoever logged it, and none is dated in the future.
- Each gift counts once in its year's giving, unless it's struck out.
- No change gives two donors the same name, as names are compared below.
- Importing a sheet again adds nothing, even if its names are written differently but compare the same. That holds after a donor's rename too, unless someone else has or had that name. README.md gives what an import can't remember.
- An import changes a donor's details only by filling in a phone, email or address that's blank, and that nobody has cleared since the donor was added. Filling in makes no entry, and changes nobody's next step or welcome day.
- A mailing never counts for a gift that was recorded after its list was drawn up.
- A mailing is logged at most once, whole or not at all, and only for donors on its list.

## Other rules
Thanks, updates and requests:

- Another request is welcome 14 days after the update, 90 days after each request and each no, and not before any day that the donor has named. A coordinator can change both numbers, down to 0.
- A no counts until it's struck out. Neither a later gift nor striking out its request shortens the wait. "No reply" starts nothing.
- More thanks or more updates never make the welcome day later. While either is owed, the day shown supposes that they're given today.
- Each gift starts the steps again, even one that's recorded late and dated long ago, and whatever the donor's wishes. Someone who has never given can't be asked.
- A thank-you or an update is out of turn if the donor would still have none that counts, as when they have no gift yet. It's kept in the history, and its author is told that it doesn't count. An update has to say what the gift did.
- A gift that's recorded meanwhile stops a thank-you or an update from an old screen, once, so that its author can check.
- A thank-you's form lists each gift that isn't struck out and that no thank-you has followed, not even one that was out of turn, with its amount, day and any purpose. It shows the five with the latest days, latest first, and counts the rest. Of two on one day, the one recorded later comes first. With none, it names the latest gift.
- A request stays open until an answer is logged, or a gift that's dated on or after it is recorded. The answer can be logged even while thanks or an update are owed.
- A request and its answer are dated the day that they're logged, and no entry is dated before 1900. An answer names its request by that day, so an old form can close a second request of the same day.
- A volunteer who is refused a strike or a change of wishes is told to ask a coordinator, and nothing of it is saved. The page offers only the strikes that would be accepted, even if it stays open overnight.

Gifts and donors:

- "Last year" is the previous calendar year, in the charity's time zone. All that a donor gave then counts as owed if they're owed thanks or an update today, even when that's for a gift of this year.
- A coordinator can correct a gift's amount or purpose in place, and its thanks stand. The first amount stays on view. To change its date, they strike it out and record it again.
- "Record a gift" offers up to 50 donors who match what's typed, and says if there are more. One whose whole name is typed, as names are compared, comes first, and the rest go by name.
- A donor can be removed only once every entry in their history is struck out. They then drop off every mailing.
- A postal address has up to 254 characters, on any number of lines.
- A phone link shows the whole number, but dials only what comes before the first letter, comma, semicolon or # that has a digit somewhere before it.
- In a window 1024 px wide or more, the donor table shows every column without scrolling sideways.
- The book has one currency, and changing it converts nothing.

Names:

- A name is saved as it was typed, and a namesake needs a town or an initial. Wherever names are compared or searched, these make no difference:
  - Case, by Unicode's default rules, so the Turkish "Işık" and "IŞIK" are two names.
  - White space at either end, and which run of it is between two words, including tabs, line breaks and no-break spaces. "Jo Ann Lee" and "Joann Lee" are two names.
  - The characters that Unicode calls default-ignorable, such as a zero-width space, a soft hyphen, a direction mark or a byte-order mark. None of them counts as a space.
  - The style of an apostrophe (`'` `‘` `’` `ʼ`), a quote (`"` `“` `”`) or a dash (`-` and U+2010 to U+2015). "O'Brien" and "OBrien" are two names.
- A search also ignores accents, though "José" and "Jose" are two names.
- An older book may have twins, which are two donors whose names now compare the same. Both keep their histories, and can be used and edited. A twin's name can be retyped, so long as the white space inside it still differs from the other's.

Imports:

- An import saves all of its sheet or none of it.
- A row goes to the donor who has its name today, or failing that to the one who had it before, or else to a new donor, who is unassigned. A former name stays free for a new donor.
- A sheet is refused, with the row's line and how to mend it, if twins have a row's name, or if several donors had it and nobody does today. That's so even if its gift is in the book already.
- Each gift in the book makes an import skip one row with the same donor, day and amount, even if it has since been struck out or corrected.
- A blank phone, email or address is filled in from the first of that donor's rows that has one, even a row whose gift is skipped. A detail of nothing but white space is blank too, in the book or in a sheet. Making a detail blank clears it for every later import, though one can still be typed in.
- The preview and the message afterwards count the donors who have something filled in, leaving out new ones. A sheet that adds no gift can be imported if it fills something in.
- An import is refused if its preview's counts are no longer true, and otherwise goes by the book at the moment of saving. A refusal goes from the dialog whenever a file is chosen, even the same one.

The team:

- Disabling an account or withdrawing an invitation unassigns that person's donors, and enabling the account doesn't give them back.
- A new link goes only to someone who is still invited, and doesn't change their role.

Mailings:

- A mailing has a title of 1 to 100 characters that isn't blank, and is a thank-you or an update, by letter or by email.
- Its draft lists every donor whose next step is that one, whatever their volunteer or wishes. It leaves off, and counts, anyone who's on another draft for that step, and anyone with no email if it's by email. A letter lists donors who have no address. An empty list is refused.
- A draft changes nobody's step. Any coordinator can take donors off it, even the last, or discard it. Nobody joins it later.
- The list downloads as CSV, in the donor table's order of names. As in the gifts' download, a row that has an @ or a line break has every cell in quotes. Donor, Email and Address are as they stand today, and Gifts, Total, Latest and Purpose are fixed at the drawing up. A past mailing's list still has those who were skipped.
- For a thank-you, those four are the number and total of the gifts that no thank-you has followed, and the day and purpose of the one that the thank-you's form lists first. For an update, or with no such gifts, they describe the latest gift alone.
- A mailing is logged with a day and a note, under the rules for a single thank-you or update. The day may be before the drawing up. Each listed donor gets an ordinary entry, which is signed by that coordinator and shows the title.
- A donor is skipped if a gift of theirs has been recorded since the drawing up, even one that's dated earlier or struck out, or else if the entry would be out of turn. Correcting a gift doesn't count, and someone who has been thanked or updated meanwhile gets the entry, whatever its day.
- The form shows who would be skipped, but the book at the moment of saving decides. If nobody would get an entry, it's refused and stays a draft. For a letter, the form also counts those who would get an entry though they have no address.
- Drafts come first, the latest drawn up on top. Past mailings go by the day that they were sent, latest first, and of two on one day the one logged later comes first.
- A coordinator can strike out one donor's entry, or the whole mailing, which strikes out each of its entries that still stands. It stays on view, and can't be logged again.
