# Reviews

## 2027-01-08, at f3c20f8
I found two small bugs, both on the page. I found no way to lose saved data, to see someone else's donors, or to ask a donor out of turn.

**What I tried,** on the built server and in Chromium:
- Odd sheets: repeated and blank headings, stray quotes, other encodings, amounts and dates in other styles, names that look like formulas, and the app's own download.
- A visitor, another volunteer, a disabled coordinator and a demoted one, calling the server directly or with a page open.
- Eight identical requests, imports and loggings of a mailing at once, a gift racing a request, a double click, a kill and restart, and a book that the first release had saved.
- Forms left open during a gift, an import or a reassignment, amounts typed in a German browser, and a two-digit year.
- 5,000 donors with 50,000 gifts, whose lists each opened in under a second, and assigning them all at once.

I didn't try a real mail relay, a backup or a deployment, or go back over the limits of 64 MiB and of memory that README.md gives.

### Bugs
1. **"Record a gift" may not offer a donor whose whole name is typed.**
   - Input: add "Lee", and 50 donors whose names contain "lee" and sort earlier ("Colleen 0" to "Colleen 49"). On Gifts, press "Record a gift" and type `Lee` under From.
   - Right answer: Lee can be chosen, since there's nothing more to type.
   - What it did: it listed the 50 Colleens without Lee, and didn't say that there were more. Saving gave "Choose one of the options." It takes a large book and a short name, and the button on the donor's own page still works.
2. **An import's refusal stays on view after the file is chosen again.**
   - Input: the ticket's case 5. Preview a sheet that fills in Ruth's address, have someone else type her address, and press "Fill in these details". After the refusal, choose that file again, or one that adds a gift.
   - Right answer: the refusal goes, since the new preview is up to date.
   - What it did: "The book has changed since this file was checked. Choose it again." stayed under each new preview. So it tells the coordinator to choose again a file that would now import, and did when I pressed the button.

### For the owner to decide
I saw each of these. They follow README.md and NOTES.md, or those are silent, but they could hurt. The worst come first.

1. **Following the advice about twins counts a gift twice.** An older book has "Ruth Miller" ($100) and a twin with two spaces in her name ($200). Their sheet, with addresses added, is refused with "Rename one of them, and choose the file again". I renamed the first and did so. The *other* Ruth got a second copy of the $100, and the first one's address, and their giving went from $300 to $400. The same happens in any book if you rename "John Smith" to "John Smith (Leeds)", add a new John Smith, and import the old sheet. The preview counts the gift, but names neither donor. Should such a row be refused, or should the advice say to change the sheet too?
2. **A disabled coordinator can come back.** Dee invited a second address of hers as a coordinator, and was then disabled. The link still worked, and she could read the whole book. Should disabling someone withdraw their invitations, or at least warn of them?
3. **A sheet's `1.500` is imported as $1.50, and `10.000` as $10.** A European sheet means thousands by these. The gift form refuses the same text, but an import shows only a low total.
4. **An imported email isn't checked, and can get in the way.**
   - With `ruth@example.org; ruth@work.example`, `vic@münchen.de` or `n/a` filled in, a volunteer can't save "never ask" until they change or delete the email. The form does say why.
   - A donor whose email is `n/a` goes on a mailing by email, and is logged as thanked. A later sheet can't replace `n/a`, or an address of `unknown`.
5. **An old sheet brings back a phone, email or address that someone cleared,** perhaps at the donor's wish. The preview doesn't say whose. It also brings back a removed donor with their gift, and adds the middle amount of a gift that was corrected twice.
6. **A struck-out gift can hide a real one.** Record $5 twice on one day, and strike one out. A sheet with two real $5 gifts on that day then adds neither.
7. **A draft mailing keeps a mistyped amount.** A gift of $500 that's corrected to $50 after the drawing up is still $500 on the list, with no warning.
8. **A volunteer can take a coordinator's name,** which is all that a history shows of an entry's author.
9. **Two numbers in one phone field are dialed as one.** `555 0101 / 555 0102` dials 55501015550102, and so does a cell with one number on each line.
10. **A sheet of over about 2 MB is refused** with only "the request is too large". That was 20,000 rows with phones, emails and addresses. Neither the page nor README.md gives this limit, or says to split such a sheet.
11. **A donor with a very long history opens slowly,** as "Anonymous" might: 1 s for 1,000 gifts, 4 s for 5,000 and 16 s for 20,000.
12. **Moving the time zone west can leave an entry dated tomorrow.** If that's a gift, no thank-you that counts can be logged until its day comes.
