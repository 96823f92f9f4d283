# Thank Before You Ask

A donor book for a small charity. It opens the next request only after the last gift has been acknowledged, and the donor has heard what it did.

Volunteers see their own donors sorted by next step, with the earliest day that a request is welcome, and log thank-yous, updates and requests. A coordinator records or imports gifts, assigns donors, and sees how much of last year's giving came from people who are still owed thanks or an update. An import also fills in any phones, emails and addresses that the book lacks, apart from those that someone has cleared. A coordinator can draw up a mailing, download its list for a mail merge, and log it for all of its donors at once. NOTES.md has the rules.

## Starting it

    ADMIN_EMAIL=you@example.com ADMIN_PASSWORD=… stet run --watch

Open http://127.0.0.1:8081 and sign in with those, as the first coordinator. The empty book says what to do next. Volunteers join by invitation, and `stet run` prints each mail in place of sending it. Any coordinator can demote or disable another. This and the tests need Node 22.15 or later.

## Limits
An import knows each donor's former names, and a corrected gift's first and present amounts. It doesn't remember these, so an old sheet would add their gifts again:
- A donor who has been removed. The preview lists them as new.
- A name that was changed before the book began to keep former names. The preview lists that as new too.
- The middle amount of a gift that was corrected twice.

No import fills in a phone, email or address that someone has cleared. But the book doesn't know what was cleared before it began to keep track, in January 2027, so a sheet can still bring one of those back. Clearing it again makes that last.

A mailing is logged or struck out in one change, which rewrites its donors' histories, and the server refuses a change of over 64 MiB. For 5,000 donors, that took 27 gifts each, with a thank-you and a 200-character update for every one, and longer notes reach it sooner. The draft then stays as it was, and can be logged once some donors are taken off it. A past mailing that has grown that large can only be struck out a donor at a time.

An import is one change too, and rewrites the history of each donor whom it gives a gift or fills in. If those come to over 64 MiB, it saves nothing, and the sheet can be imported a part at a time.

There's no limit on what one person logs. Whatever a volunteer has saved, a coordinator who is signed in can open Team and disable them, and the lists of donors and gifts don't copy their notes. But a volunteer with a script can still reach these limits:
- **The server's memory.** Once the book fills three quarters of it, most saves are refused, and sign-ins and long lists may be. Restart the server with more, which means raising STET_MEMORY too if that's set. Nothing removes the notes.
- **64 MiB for all of their donors,** which is about 16,000 of the longest notes. Disabling them then leaves those donors assigned, and says so. Reassign them under Donors, fewer at a time.
- **64 MiB for one donor.** No more can then be added to that donor's history, not even a gift. There's no remedy for that, short of going back to a backup.

Donors whom an older release imported keep their ids, so that saved links still work. A volunteer who has two from one sheet can subtract their ids, and count the donors between them.

## What's proved
### For every change to the book
`stet prove` shows that no code that changes the book, including any that's added later, can break these. All but the last are also checked as each change is saved.

- A request opens only after a thank-you and then an update have followed every gift, and only the donor's own volunteer opens it.
- Nobody is asked against their recorded wishes, while their last request is open, or in the quiet time after their update, an earlier request or their no.
- Only a coordinator records or changes a gift, changes the settings, or adds, renames, assigns or removes a donor. A volunteer changes only their own donors, and strikes out only what they logged.
- Only a coordinator strikes out an answer, or a request that's closed or from an earlier day. Only a coordinator clears "never ask", or clears or brings forward a day that's still to come.
- While a donor is in the book, none of their entries is removed, moved or redated, and a corrected gift keeps its first amount. Each entry is signed by the account that logged it, and isn't dated after the day that it was logged.
- A donor's name is remembered when they're renamed, for as long as they're in the book, and no former name is made up. That a sheet's row then finds them is only tested.
- A phone, email or address that's cleared is remembered as cleared, for as long as the donor is in the book, and no other is.
- Only a coordinator changes a mailing. Once its list is drawn up, nobody joins it, and its figures for a donor's gifts never change. That those figures are right is only tested.
- A mailing is logged at most once, and then stays in the book. It's logged whole: each donor on its list gets one entry from it or is marked as skipped, and nobody else gets one.
- A mailing gives no entry to a donor who has had a gift recorded since its list was drawn up.
- No donor is given a name that another has. Two who already share one, in an older book, may keep it. Which spellings count as one name is only tested, and so is that a free name is accepted.

### For today's code
- **The next step** is to thank, to update, to await an answer or to ask exactly when NOTES.md says so. A donor's last request stays open until an answer is logged, or a gift that's dated on or after it is recorded. Entries that are struck out don't count.
- **The welcome day** is the earliest that the quiet times and the donor's wishes allow. More thanks or updates never put it back.
- **The gifts that are still to be thanked for** are just those that aren't struck out, and that no thank-you has followed. That the thank-you's form shows the latest five, and counts the rest, is only tested.
- **What the rules allow is accepted.** That's proved of recording or correcting a gift, logging a thank-you, an update or an answer, opening a request and striking out an entry. Each is saved as it was sent, and changes nothing else. Any wishes that the user may record are saved too. That anything else is accepted, including an import or a mailing, is only tested.
- **An import only adds** gifts and unassigned donors, and fills in blanks. It never replaces or clears a phone, email or address, or fills in one that someone has cleared, and a donor who is in the book keeps their other details, wishes and volunteer. It changes no mailing's list. What it adds is only tested: that each row goes to the right donor with the right day and amount, that no gift is missed or added twice, that a blank is filled from the donor's first row that has one, and that the preview's figures are right.
- **Filling in moves nobody's step.** An import adds no entry but a gift, and if its preview has no gifts, it changes no donor's history. A donor who gets no gift from it keeps their next step and welcome day.
- **A new draft lists** just the donors whose next step is that thank-you or update, who are on no other draft for it, and whose email isn't blank if it's by email. It changes no donor. Its count of who was left off is only tested.
- **Logging a mailing** gives each listed donor just the entry that was asked for, or skips them for the first reason that applies, and changes no other donor. It's refused if nobody would get an entry. That the form shows the same skips, and its count of who has no address, are only tested.
- **Striking out a mailing** strikes out each listed donor's entry from it, and changes no other entry.
- **Team's counts of donors look inside no donor.** That Team opens and can disable someone, whatever they've saved, is only tested.
- **An old screen is stopped.** A request, a thank-you or an update is refused if the screen knew of a different number of gifts than the book has, and a donor's number of gifts never falls, even when one is struck out. That the page sends the number that it showed is only tested.
- **A year's giving** counts each gift of that year once, unless it's struck out. The overview has the right year, and puts each donor's giving in the part for what they're owed, both overall and in their volunteer's share. Its list of who is owed is proved too, and so is the ledger's total. The names in the overview, the ledger's rows and the downloaded sheet are only tested.
- **A volunteer learns nothing of other people's donors from a reply,** even by a count, an order or a refusal. Each call that they can make on the book gets the same reply, whatever other donors and mailings it has. That covers the exports in src/privacy.stet, and a script fails if a later one that they can call is missing there. A query can look inside a saved donor only through one function, which lets in just their volunteer and coordinators. That function doesn't guard the figures that a mailing's list has copied.

### Where the proofs stop
- They trust Stet's store and sign-in, including that only a coordinator can call an export that takes `Staff`. They say nothing of a call that panics, or that the server refuses for lack of room or time.
- The rules are about changes, and don't look again at what an older release saved, or at its conversion.
- They take today's date from the same function as the code does. That it's right in the charity's time zone is only tested.
- The privacy proof leaves out how long a reply takes. It's only tested that a volunteer's calls do no more work in a larger book, and a call can still be held up by someone else's. It trusts Stet to send an open page only the results that have changed. It also takes the ids of a volunteer's own donors as given. An id shows when its donor was added, and it's only tested that it doesn't count other donors. Two that an older release imported together still show how many were added between them.

## What's only checked or tested
That only a coordinator sets another user's name is checked as each change is saved, and isn't proved.

Everything else is only tested, including the whole page, signing in, invitations, unassigning a leaver's donors, a mailing's download, that a removed donor drops off every mailing, and reading a spreadsheet. `stet test --scripts` reads each screen back against answers that were worked out by hand. It also tries old screens, people acting at once, lost replies, crashes, strangers who call the server directly, changes that break the checked rules, a book of 50,000 gifts, filling in and mailing 5,000 donors, donors with 100,000 each, and shutting out someone whose notes have filled the server. It checks generated spellings, renames, sheets, cleared details, choices of a donor and thank-you forms against models, counts the memory that a coordinator's calls spend on notes, and measures the donor table in Chromium, which the tests therefore need. slow/large_notes.py, which is run by hand, tries a book with 64,000 of the longest notes.

## Reading the code
- Start with src/history.stet, src/follow_up.stet and src/standing.stet, which go from a donor's entries to their next step.
- src/state_rules.stet and the files that it names say how saved data may change, and src/access.stet says who may see it. Most other files in src/ export what the page calls.
- share/donor_names.stet says when two names are the same, src/importing/directory.stet says whom a sheet's name means, and src/privacy.stet has the proofs that nothing leaks.
- src/mailing.stet has a mailing's saved types, src/mailings.stet draws one up, and src/mailing_entries.stet logs it and strikes it out.
- site/src/ is the page, and src/screens/ has most of its tests. share/ has the code that the page and the server both use.

The page uses Stet's look, data table, dialogs, menus, toasts, combobox, icons, and the file button and drop zone from uploads. It leaves out the upload queue, since a sheet is checked before anything is saved, and tabs, since the choice of year filters one panel.

## Putting it online
Stet's pages are experimental. After a change to a saved type, run `stet accept` and commit saved/. An older book opens as it is, but back it up first: no earlier release can open a book that this one has used. The first start converts its donors, which can take twice the usual memory.

For a hosting service, run `stet release --verify --target x86_64-linux-gnu` and then `stet deploy docker`, which adds a Dockerfile and out/backup. Ship everything in out/, and give it these settings. `stet doc DEPLOY BACKUPS` has the rest.
- HOST=0.0.0.0 serves other machines, and PORT is 8080 by default. HOSTS lists the names that people call it by, separated by commas, such as notes.example.com or a router's nas.lan or nas.fritz.box. The server refuses any other, apart from an address or a local name such as localhost.
- STET_BEHIND_PROXY=https says that a proxy in front of it handles TLS. With no proxy, as on a local network, set it to `none`. Passwords and cookies then travel unencrypted.
- DATA is the folder that it saves in, which has to be on a disk that lasts. After the first start, set DATA_THERE=1, so that it won't start empty if that disk is missing. Back it up with `out/backup --from FOLDER --to NEW_FOLDER`, and never with cp.
- ADMIN_EMAIL and ADMIN_PASSWORD add a coordinator. Use an address that's yours, since its mail can reset the password. If no coordinator can sign in, a new address adds another.
- SMTP is the mail relay's HOST:PORT, and SMTP_LOGIN is user:password@HOST if it needs a login. MAIL_FROM is the sender's address, and SITE_URL is where a mail's links lead.
