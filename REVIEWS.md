# Reviews

## 2027-01-08, at f3c20f8
I found two small bugs, both on the page. I found no way to lose saved data, to see someone else's donors, or to ask a donor out of turn.

**What I tried,** on the built server and in Chromium:
- Odd sheets: repeated and blank headings, stray quotes, other encodings, amounts and dates in other styles, names that look like formulas, and the app's own download.
- A visitor, another volunteer, a disabled coordinator and a demoted one, calling the server directly or with a page open.
- Eight identical requests, imports and loggings of a mailing at once, a gift racing a request, a double click, a kill and restart, and a book that the first release had saved.
- Forms left open during a gift, an import or a reassignment, amounts typed in a German browser, and a two-digit year.
- 5,000 donors with 50,000 gifts, whose lists each opened in under a second, and assigning them all at once.

I didn't try a real mail relay, a backup or a deployment, or go back over the limits of 64 MiB and of memory that README.md gives.

### Bugs
1. **"Record a gift" may not offer a donor whose whole name is typed.**
   - Input: add "Lee", and 50 donors whose names contain "lee" and sort earlier ("Colleen 0" to "Colleen 49"). On Gifts, press "Record a gift" and type `Lee` under From.
   - Right answer: Lee can be chosen, since there's nothing more to type.
   - What it did: it listed the 50 Colleens without Lee, and didn't say that there were more. Saving gave "Choose one of the options." It takes a large book and a short name, and the button on the donor's own page still works.
2. **An import's refusal stays on view after the file is chosen again.**
   - Input: the ticket's case 5. Preview a sheet that fills in Ruth's address, have someone else type her address, and press "Fill in these details". After the refusal, choose that file again, or one that adds a gift.
   - Right answer: the refusal goes, since the new preview is up to date.
   - What it did: "The book has changed since this file was checked. Choose it again." stayed under each new preview. So it tells the coordinator to choose again a file that would now import, and did when I pressed the button.

### For the owner to decide
I saw each of these. They follow README.md and NOTES.md, or those are silent, but they could hurt. The worst come first.

1. **Following the advice about twins counts a gift twice.** An older book has "Ruth Miller" ($100) and a twin with two spaces in her name ($200). Their sheet, with addresses added, is refused with "Rename one of them, and choose the file again". I renamed the first and did so. The *other* Ruth got a second copy of the $100, and the first one's address, and their giving went from $300 to $400. The same happens in any book if you rename "John Smith" to "John Smith (Leeds)", add a new John Smith, and import the old sheet. The preview counts the gift, but names neither donor. Should such a row be refused, or should the advice say to change the sheet too?
2. **A disabled coordinator can come back.** Dee invited a second address of hers as a coordinator, and was then disabled. The link still worked, and she could read the whole book. Should disabling someone withdraw their invitations, or at least warn of them?
3. **A sheet's `1.500` is imported as $1.50, and `10.000` as $10.** A European sheet means thousands by these. The gift form refuses the same text, but an import shows only a low total.
4. **An imported email isn't checked, and can get in the way.**
   - With `ruth@example.org; ruth@work.example`, `vic@münchen.de` or `n/a` filled in, a volunteer can't save "never ask" until they change or delete the email. The form does say why.
   - A donor whose email is `n/a` goes on a mailing by email, and is logged as thanked. A later sheet can't replace `n/a`, or an address of `unknown`.
5. **An old sheet brings back a phone, email or address that someone cleared,** perhaps at the donor's wish. The preview doesn't say whose. It also brings back a removed donor with their gift, and adds the middle amount of a gift that was corrected twice.
6. **A struck-out gift can hide a real one.** Record $5 twice on one day, and strike one out. A sheet with two real $5 gifts on that day then adds neither.
7. **A draft mailing keeps a mistyped amount.** A gift of $500 that's corrected to $50 after the drawing up is still $500 on the list, with no warning.
8. **A volunteer can take a coordinator's name,** which is all that a history shows of an entry's author.
9. **Two numbers in one phone field are dialed as one.** `555 0101 / 555 0102` dials 55501015550102, and so does a cell with one number on each line.
10. **A sheet of over about 2 MB is refused** with only "the request is too large". That was 20,000 rows with phones, emails and addresses. Neither the page nor README.md gives this limit, or says to split such a sheet.
11. **A donor with a very long history opens slowly,** as "Anonymous" might: 1 s for 1,000 gifts, 4 s for 5,000 and 16 s for 20,000.
12. **Moving the time zone west can leave an entry dated tomorrow.** If that's a gift, no thank-you that counts can be logged until its day comes.

## 2027-01-08, at 9ff273c
I looked where the review above didn't, and found one bug, which takes a volunteer who means harm. The code hasn't changed since that review, so its two bugs are still open.

**What I tried,** on the built server, in Chromium and in scenes that I didn't commit:
- A mail relay on this machine that refuses some addresses, or is down during a kill and restart. Links that have expired or been replaced or withdrawn, inviting a member again, two coordinators demoting each other at once, and adding a coordinator by ADMIN_EMAIL.
- A data file that's cut short, damaged or missing, and a second server on one folder. Each was refused at the start, with a reason.
- The limits. A mailing to 5,000 donors met the 64 MiB about where README.md says. With 50,000 gifts, 24 open pages and 20 volunteers logging at once, every figure that I read was right and no save took over 0.2 s.
- A gift saved through a lost reply, a kill and a long outage, and a page left open over New Year.
- Dates for a wish, canceled forms, two people editing one donor, ten tabs, Back after signing out, odd addresses of pages, other currencies and time zones, plain HTTP by a local name, and most screens at 360 px.

I couldn't try a backup or a deployment. `stet release --verify` built a release but couldn't verify it, and `stet deploy docker` didn't run, since this machine lacks Stet's extra tools.

### Bugs
1. **One volunteer's notes can lock every coordinator out of the book and the Team screen, and more memory doesn't help.**
   - Input: import 1,000 donors with one gift each, and assign them to Ann. As Ann, call `contacts/log` 64 times for each, with a thank-you whose note is 1,000 of 🌻. That took 90 s, and every call was accepted. Leave STET_MEMORY unset. Then open Team as a coordinator, to disable her.
   - Right answer: the coordinator can disable Ann, and go on using the book. README.md says that such a volunteer gets saves refused until the server is given more memory, and that shutting her out is tested. This server wasn't full: it held the book in about 320 MB.
   - What it did: Team, Next steps, Donors, Gifts and What we owe each showed only "Something went wrong.", so the page had no way to disable her. Adding a donor, previewing an import, drawing up a mailing and downloading the gifts were refused too. The server's reason was "this needs more than a request's memory limit of 268435456 bytes". Calling `people/shut_out` by hand worked, but those screens still failed after that, and after a restart with STET_MEMORY=16G.

### For the owner to decide
I saw each of these. They follow README.md and NOTES.md, or those are silent, but they could hurt. The worst come first.

1. **A curly apostrophe makes a second donor, so the first can be asked while owed thanks.** "Pat O'Brien" was ready to be asked. I imported yesterday's $75 from "Pat O’Brien", as a phone would type it. It went to a new donor, and Ann's request to Pat was accepted. The preview does list the new name, but it looks correctly spelled. "Add a donor" takes both too, though a search treats them as one. Should they be one name?
2. **An import ignores other columns without saying so, and half an address then stays.** With `Address,City,Postcode,E-mail`, Ruth got only "2 Oak Rd", and no email. A second sheet with her whole address filled in nothing, since hers was no longer blank. For 300 donors, that means typing them all. Should the preview name the columns that it won't read?
3. **A mailing by email is logged for a donor whose email has been cleared since the drawing up.** The form said only "1 donor would get an entry", and she then counted as thanked. A letter's form warns of a missing address. Her row also still counted a $900 gift that had been struck out.
4. **Two volunteers with one name can't be told apart when assigning.** The choices were "Ann" and "Ann", so a donor can be shown to the wrong one. The Donors filter has one "Ann" for both.
5. **A volunteer can end the quiet time after an update by logging another with an earlier date.** After today's update the donor had 14 days to wait. Ann logged a second dated December 3, and her request was accepted at once. Both stay in the history.
6. **A mailing's download adds apostrophes that a mail merge would print.** The purpose `2026-27` became `'2026-27`, the donor `@Home Care` became `'@Home Care`, and an address's second line `- Centro` became `'- Centro`. That keeps a spreadsheet from taking them for dates or formulas. Ordinary addresses were unchanged.
7. **The order of a sheet's rows can bring back a corrected amount.** Ruth's $500 was corrected to $50. For that day, rows of 500 and then 50 would add $50, but rows of 50 and then 500 would add $500.
8. **An invitation that the relay refuses still shows as "Invited".** Only the server's log says that it wasn't sent. One that does arrive names neither the charity nor whoever sent it.
9. **An import's "line" isn't the spreadsheet's row, once addresses have several lines.** After two addresses of three lines, a bad amount in row 4 was "on line 8".
10. **`+44 (0)20 7946 0000` is dialed with its 0,** as +4402079460000.
