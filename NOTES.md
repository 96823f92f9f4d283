# Notes

## Open questions
There are none.

## Rules that always hold
Who may see and do what:

- A visitor sees nothing, and nobody joins without a coordinator's invitation.
- A volunteer sees and changes only the donors who are assigned to them, and no count or refusal tells them of any other. A coordinator sees them all.
- Only a coordinator adds, renames, removes or assigns a donor, records or corrects a gift, sees the charity's totals, or changes the settings.
- A donor's volunteer or a coordinator logs a thank-you, an update or an answer.
- Only the donor's own volunteer opens a request.
- Only a coordinator can take back an answer, a request from an earlier day, or a wish that's still in force.
- Nothing that a volunteer saves can stop a signed-in coordinator from disabling them on the Team screen.
- Only a coordinator sees or changes a mailing. A volunteer sees one only as an entry in their own donors' histories.

When a donor may be asked:

- Nobody is asked until a thank-you, and then an update, have both followed their latest gift. One entry follows another if it was logged later and isn't dated earlier.
- A gift that was recorded after a screen was drawn blocks a request from that screen.
- Nobody is asked before their welcome day, while an earlier request is open, or if they've said not to ask.
- Nobody is asked in the quiet time after their no.

What the book keeps:

- While a donor is in the book, no entry of theirs is removed, moved or redated. A mistake is struck out, and stays on view.
- Every entry has the name of whoever logged it, and none is dated in the future.
- Each gift counts once in its year's giving, unless it's struck out.
- No change gives two donors the same name.
- Names that differ only in the style of an apostrophe, quote or dash never make a second donor.
- Importing a sheet again, with only the case or the runs of white space in its names changed, adds nothing.
- Importing a sheet again after a donor's rename adds nothing, unless someone else has or had that name.
- An import never replaces or clears a phone, email or address, and changes no other detail of a donor who is in the book.
- An import never fills in a detail that someone has cleared.
- Filling in changes nobody's next step or welcome day.
- A mailing never counts for a gift that was recorded after its list was drawn up.
- A mailing is logged at most once, whole or not at all, and only for donors on its list.

## Other rules
- Another request is welcome 14 days after the update, and 90 days after each request and each no. A coordinator can change both numbers, down to 0. The day is enforced, and isn't just advice.
- A no counts until it's struck out, even if an older release logged it. Neither a later gift nor striking out its request shortens the wait. "No reply" starts nothing.
- A gift that's recorded late needs its own thanks, even if it's dated long ago. A thank-you that was logged before a gift was in the book can't have been for it.
- Each gift starts the steps again, so someone who gives every month is seldom ready to be asked.
- Someone who has never given can't be asked. The book is for asking again.
- "Last year" is the previous calendar year, in the charity's time zone.
- All that a donor gave last year counts as owed if they're owed thanks or an update today, even when that's for a gift of this year.
- A coordinator may ask only a donor who is assigned to them, as any volunteer may.
- Wherever names are compared, any run of white space inside a name counts as one space, including tabs, line breaks and no-break spaces. Case and the white space at either end are ignored. "Jo Ann Lee" and "Joann Lee" are two people, as are "José" and "Jose", though a search ignores accents. A name is saved as it was typed, and a namesake needs a town or an initial.
- Wherever names are compared or searched, the characters that Unicode calls default-ignorable are ignored, such as a zero-width space, a soft hyphen or a direction mark. None of them counts as a space, not even a byte-order mark.
- Wherever names are compared or searched, former names included, the apostrophes `'` `‘` `’` `ʼ` are one mark. So are the quotes `"` `“` `”`, and so are `-` and the dashes U+2010 to U+2015. "O'Brien" and "OBrien" are two names.
- Case goes by Unicode's default rules, which pair i with I, so the Turkish "Işık" and "IŞIK" are two names.
- An older book may have twins, whose names differ only in their spacing, in invisible characters or in the style of a mark. Both keep their histories, and can be used and edited. A twin's name can be retyped, so long as it isn't spaced as the other's is. Neither an invisible character nor a mark's style is spacing, so they don't tell twins apart there.
- A sheet with a row that matches both twins is refused whole, even if that gift is in the book already. The refusal gives the row's line, and says to rename one of them and to change that donor's rows in the sheet.
- "Record a gift" offers up to 50 donors who match what's typed, and says if there are more. One whose whole name is typed, as names are compared, comes first, and the rest go by name.
- A donor can be removed only once every entry in their history is struck out.
- A request stays open until an answer is logged, or a gift that's dated on or after it is recorded. The answer can be logged even while thanks or an update are owed.
- An answer names its request by the day, so an old form can close a second request of that day. That takes a struck-out request, or 0 days between requests.
- More thanks or more updates never put the welcome day back. While either is owed, the day shown supposes that they're given today.
- A thank-you or an update that's out of turn is kept in the history, but doesn't count, and its author is told so. One for a donor with no gift yet is out of turn. An update has to say what the gift did.
- A thank-you's form lists the gifts that no thank-you has followed, leaving out those that are struck out, each with its amount, day and any purpose. It shows the five with the latest days, latest first, and counts the rest. Of two on one day, the one recorded later comes first. With none, it names the latest gift.
- That list goes gift by gift, so a thank-you that's out of turn still takes off it any gift that it follows.
- A gift that's recorded meanwhile also stops a thank-you or an update from an old screen, once, so that its author can check.
- No entry is dated before 1900.
- A volunteer can strike out their own thank-yous and updates, and their own request while it's open, on the day that they opened it. A coordinator can strike out anything. Nothing is brought back, but it can be logged again.
- A coordinator can correct a gift's amount or purpose in place, and its thanks stand. The first amount stays on view. To change its date, they strike it out and record it again.
- Disabling an account or withdrawing an invitation unassigns that person's donors. Enabling the account doesn't give them back.
- If the server can't save that unassigning, the account is still disabled, and the coordinator is told to reassign the donors.
- A new link goes only to someone who is still invited, and doesn't change their role.
- A coordinator's invitations outlast their being disabled or demoted. Each link works for its week, even to join as a coordinator, unless someone withdraws it on the Team screen.
- Two people on the team may have one name. A volunteer can take a coordinator's, and their entries then show it.
- An import saves all of its sheet or none of it. It matches donors by name, and adds the rest unassigned. It skips a row's gift if its donor, day and amount are in the book already, even as a gift that has since been struck out or corrected. An imported gift is owed thanks like any other.
- A row goes to the donor who has its name today, or failing that to the one who had it before. If several had it and nobody does today, the sheet is refused whole, with the row's line. A former name stays free for a new donor.
- An import fills in a blank phone, email or postal address, for a new donor or one who is in the book. Each comes from the first of their rows that has one, even a row whose gift is skipped. Filling in makes no entry in a history.
- A detail that's only white space is blank, in the book or in a sheet.
- Clearing is changing a phone, email or address that isn't blank to one that is. From then on no import fills in that detail, whatever the value, and no preview counts it. Typing one in still works, and the donor's other blanks are still filled in.
- The preview and the message afterwards count the donors who have something filled in, leaving out new ones. A sheet that adds no gift can be imported if it fills something in.
- An import is refused if its preview's counts are no longer true. If they still are, it fills in whatever is blank, and not cleared, at the moment of saving.
- An import's refusal goes from its dialog whenever a file is chosen, even the same one.
- A postal address has up to 254 characters, on any number of lines. It's shown on the donor's page, and whoever may edit their phone may edit it.
- A phone link dials only what comes before the first letter, comma, semicolon or # that has a digit somewhere before it. The number is still shown whole.
- A request and its answer are dated the day that they're logged. The app sends donors nothing.
- A donor's volunteer or a coordinator records their wishes: never to be asked, or not before a day. They're still owed thanks and updates.
- A volunteer can set "never ask", and set or postpone the day. Only a coordinator clears "never ask", or clears or brings forward a day that's after today, even while "never ask" is set.
- A volunteer who is refused a strike or a change of wishes is told to ask a coordinator, and nothing of it is saved. The page offers only the strikes that would be accepted, even if it stays open overnight.
- The book has one currency, and changing it converts nothing.
- In a window 1024 px wide or more, the donor table shows every column without scrolling sideways.

Mailings:

- A mailing has a title of 1 to 100 characters that isn't blank, and is a thank-you or an update, by letter or by email.
- Its draft lists every donor whose next step is that one, whatever their volunteer or wishes. It leaves off, and counts, anyone who's on another draft for that step, and anyone with no email if it's by email. A letter lists donors who have no address. An empty list is refused.
- A draft changes nobody's step. Any coordinator can take donors off it, even the last, or discard it. Nobody joins it later.
- The list downloads as CSV, in the donor table's order of names. As in the gifts' download, a row that has an @ or a line break has every cell in quotes. Donor, Email and Address are as they stand today, and Gifts, Total, Latest and Purpose are fixed at the drawing up. A past mailing's list still has those who were skipped.
- For a thank-you, those four are the number and total of the gifts that no thank-you has followed, and the day and purpose of the one that the thank-you's form lists first. For an update, or with no such gifts, they describe the latest gift alone.
- A mailing is logged with a day and a note, under the rules for a single thank-you or update. The day may be before the drawing up. Each listed donor gets an ordinary entry, which is signed by that coordinator and shows the title.
- A donor is skipped if a gift of theirs has been recorded since the drawing up, even one that's dated earlier or struck out, or else if the entry would be out of turn. Correcting a gift doesn't count.
- "Out of turn" means what it does in a history: the donor would still have no thank-you, or no update, that counts. So someone who has been thanked or updated meanwhile gets the entry, whatever its day.
- The form shows who would be skipped, but the book at the moment of saving decides. If nobody would get an entry, it's refused and stays a draft.
- For a letter, the form also says how many of those who would get an entry have no address, if any. They still get their entries.
- Drafts come first, the latest drawn up on top. Past mailings go by the day that they were sent, latest first, and of two on one day the one logged later comes first.
- A coordinator can strike out one donor's entry, or the whole mailing, which strikes out each of its entries that still stands. It stays on view, and can't be logged again.
- A coordinator who is made a volunteer can still strike out the entries of a mailing that they logged, one at a time and for their own donors, as they can any thank-you or update of theirs.
- A donor who is removed from the book drops off every mailing.
