# Thank Before You Ask

This is a donor book for a small charity. It lets nobody ask a donor for money again until they've been thanked for their last gift, and have heard what it did.

It's a web app that the whole team signs in to. A coordinator records or imports the gifts, and assigns each donor to a volunteer. Volunteers see the next step for each of their donors, and log their thank-yous, updates and requests. The coordinator sees how much of last year's giving came from people who are still owed thanks or an update, and can thank or update many donors at once with a mailing. [NOTES.md](NOTES.md) has the exact rules.

## Try it
You need Stet, and Node 22.15 or later. This example takes a donor from a gift to the next request. It's written for 2027, so in a later year, change each 2026 to last year.

1. **Start the app** in this folder. It saves the book in data/.

       ADMIN_EMAIL=you@example.com ADMIN_PASSWORD=a-long-password stet run

   Once it prints "ready", open http://127.0.0.1:8080, and sign in with that email and password. You're the coordinator.

2. **Invite a volunteer.** Go to Team, and press "Invite someone". Enter the name `Ann` and the email `ann@example.com`, and press "Invite". No mail is sent, but the terminal prints it. Open its link in a private window, which will be Ann's. Type a password of at least 8 characters, press "Set password" and then "Sign in with it", and sign in as Ann.

3. **Import some gifts.** Save these lines as gifts.csv.

       Donor,Date,Amount,Purpose
       Ruth Miller,2026-11-01,100,Winter coats
       Sam Lee,2026-12-01,40,
       Sam Lee,2026-12-15,10,

   In your own window, go to Gifts, press "Import" and then "Choose a file", and pick that file. The preview says "This adds 3 gifts, worth $150." Press "Import these gifts". The list shows this year, so choose 2026 to see them.

4. **Assign a donor.** Go to Donors, tick the box beside Ruth Miller, and press "Assign 1 donor". Choose Ann as the volunteer, and press "Assign".

5. **Thank her.** In Ann's window, Next steps now has Ruth under "Say thanks". Press "Log a thank-you", set "When" to November 5, 2026, and press "Save". Ruth moves to "Share an update".

6. **Tell her what the gift did.** Press "Log an update", set "When" to December 1, 2026, write `It bought two coats.`, and press "Save". Ruth moves to "Ready to ask". Had you left today's date, she would have had 14 days of quiet time first.

7. **Ask her.** Press "Open a request", and then "Open the request". Ruth moves to "Awaiting an answer". The app sends donors nothing, so Ann would now ask Ruth herself.

8. **Read What we owe,** in your own window. It says "$50 of 2026's giving came from people who are still owed thanks or an update. That's 33% of $150, and 1 of 2 donors." That donor is Sam, whom nobody has thanked.

A sheet can also have the columns Phone, Email and Address, which fill in what the book lacks. To write to many donors at once, draw up a list under Mailings, download it for a mail merge, and log it as sent.

## What's proved
`stet prove` proves these for every input.

### For every change to the book
No code that changes the book can break these rules, including code that's added later. All but the last are also checked as each change is saved.

- A request opens only after a thank-you and then an update have followed every gift, and only the donor's own volunteer opens it.
- Nobody is asked against their recorded wishes, while their last request is open, or in the quiet time after their update, an earlier request or their no.
- Only a coordinator records or changes a gift, changes the settings or a mailing, or adds, renames, assigns or removes a donor.
- A volunteer changes only their own donors, and strikes out only what they logged. They can't take back an answer, a request that's closed or from an earlier day, or a wish that's in force.
- While a donor is in the book, none of their entries is removed, moved or redated. The book remembers a corrected gift's first amount, their former names, and which of their phone, email and address have been cleared.
- Each entry is signed by the account that logged it, and isn't dated after the day that it was logged.
- Once a mailing's list is drawn up, nobody joins it and its figures never change. A mailing is logged at most once, and then stays in the book. Each listed donor gets one entry or is marked as skipped, nobody else gets one, and nor does anyone who has had a gift recorded since the drawing up.
- No donor is given a name that another has, though two who share one in an older book may keep it.

### For today's code
- **The next step** is to thank, to update, to await an answer or to ask exactly when NOTES.md says so. The welcome day is the earliest that the quiet times and the donor's wishes allow, and more thanks or updates never make it later.
- **The gifts that are still to be thanked for** are just those that aren't struck out, and that no thank-you has followed.
- **What the rules allow is accepted** when someone records or corrects a gift, logs a thank-you, an update or an answer, opens a request or strikes out an entry. Each is saved as it was sent, and changes nothing else. Any wishes that the user may record are saved too.
- **An old screen is stopped.** A request, a thank-you or an update is refused if its screen knew of a different number of gifts than the book has, and that number never falls.
- **An import only adds** gifts and unassigned donors, and fills in a phone, email or address that's blank and that nobody has cleared. A donor who gets no gift from it keeps their next step and welcome day, and if its preview has no gifts, no history changes.
- **A mailing's draft** lists just the donors whose next step it is, who are on no other draft for that step, and who have an email if it's by email. It changes no donor. Logging it gives each of them just the entry that was asked for, or skips them for the first reason that applies, and is refused if nobody would get an entry. Striking it out strikes out each listed donor's entry from it, and no other.
- **A year's giving** counts each gift of that year once, unless it's struck out. That covers the total under Gifts, and the year, the totals and the list of who is owed under What we owe.
- **A volunteer learns nothing of other people's donors from a reply,** even by a count, an order or a refusal. That covers the calls in src/privacy.stet, and a script fails if one that they can make on the book is missing there.
- **A query can look inside a saved donor** only through one function, which lets in just their volunteer and coordinators. Team's counts of donors look inside none.

### Where the proofs stop
- They trust Stet's store and sign-in, including that only a coordinator can call an export that takes `Staff`. They say nothing of a call that panics, or that the server refuses for lack of room or time.
- The rules are about changes, and don't look again at what an older release saved, or at its conversion.
- They take today's date from the same function as the code does. That it's right in the charity's time zone is only tested.
- The privacy proof leaves out how long a reply takes. It's only tested that a volunteer's calls do no more work in a larger book, and a call can still be held up by someone else's. It trusts Stet to send an open page only the results that have changed.
- That proof also takes the ids of a volunteer's own donors as given. An id shows when its donor was added, and it's only tested that it doesn't count other donors.
- The function that guards a saved donor doesn't guard the figures that a mailing's list has copied.

## What's only tested
That only a coordinator sets another user's name is checked as each change is saved, and isn't proved. Everything else is only tested, which includes:

- **The whole page,** such as which gifts a thank-you's form shows, and that a form sends the number of gifts that it showed. The names under What we owe, the rows under Gifts and both downloads are only tested too.
- **What an import adds.** That means reading the sheet, finding each row's donor by a present or former name, missing no gift and adding none twice, filling a blank from the right row, and the preview's figures.
- **Which spellings count as one name,** and that a free name is accepted.
- **A mailing's figures,** its counts of who was left off or has no address, the skips that its form shows, and that a removed donor drops off it.
- **That any other change is accepted,** such as an import or a mailing.
- **Accounts.** That means signing in, invitations, unassigning a leaver's donors, and that Team can disable someone whatever they've saved.

`stet test --scripts` runs the tests, which need Chromium. They read each screen back, follow the example above, and compare generated names, sheets and forms with models. They also try people acting at once, lost replies, crashes, strangers who call the server directly, and large books. slow/large_notes.py, which is run by hand, tries 64,000 of the longest notes.

## Limits
### Reading a sheet
- A sheet of over about 2 MB, which may be 20,000 rows, is refused with only "the request is too large". Import it a part at a time.
- A dot in an amount is the decimal point, so `1.500` is imported as $1.50.
- A column with any other heading, such as City or E-mail, is ignored without a warning. So put the whole address under Address, since no later sheet replaces a detail that isn't blank.
- An imported email isn't checked. One such as `n/a` puts its donor on a mailing by email, and has to be mended or cleared before their other details or wishes can be saved.
- A refusal counts the file's lines. After a cell that has several, that's more than the spreadsheet's row number.

### Importing a sheet again
Check the preview's figures, since it names only the donors who are new.

- If you rename "John Smith" and add a new John Smith, the new one gets all of an old sheet's rows for that name, with their details. Their gifts then count twice, so change the name in the sheet first.
- A gift that's struck out still makes an import skip a row with its day and amount, which can hide a real gift.
- A corrected gift matches the first row that has its first or its present amount. So if $500 was corrected to $50, rows for 500 and then 50 add $50, but rows for 50 and then 500 add $500. The middle amount of a gift that was corrected twice is added again.
- A donor who has been removed comes back as new, with their gifts and any details that had been cleared.
- An older book doesn't know of names that were changed, or details that were cleared, before it began to keep track. A sheet adds such a name as a new donor, and brings such a detail back until it's cleared again.
- In an older book where two donors share a name, a row with the former name of one can go to the other.

### Donors and mailings
- A volunteer can end the quiet time after an update by logging another with an earlier date, since the earlier one counts. Both stay in the history.
- A mailing's draft keeps the amounts that it was drawn up with, even if a gift is then corrected or struck out. A donor whose email is cleared stays on a draft by email, and gets its entry without a warning.
- A mailing's download puts an apostrophe before text that a spreadsheet would take for a formula or a date, such as `2026-27`, and a mail merge may print it.
- No search finds a donor by a former name.
- A phone link dials `555 0101 / 555 0102` as one number, and dials the 0 in `+44 (0)20 7946 0000`.
- A donor with thousands of gifts takes several seconds to open.
- Moving the time zone west can leave a gift dated tomorrow, and no thank-you counts for it until that day.

### The team
- Any coordinator can demote or disable another, but that doesn't withdraw the invitations that they sent. Each link works for its week, even to join as a coordinator, so withdraw them under Team.
- Two people on the team can have one name, and then look alike in a history and when you assign a donor. A volunteer can take a coordinator's name.
- An invitation that the mail relay refuses still shows as "Invited". Only the server's log says that it wasn't sent.
- A volunteer with two donors that an older release imported together can subtract their ids, and count the donors between them.

### Size
Saving a donor rewrites their whole history, and the server refuses a change of over 64 MiB. An import that's too large saves nothing, and can be done in parts. A mailing to 5,000 donors reaches that size at about 27 gifts each, with a thank-you and a 200-character update for every one. Such a draft can be logged once some donors are taken off it, and such a past mailing can only be struck out a donor at a time.

There's no limit on what one person logs. Whatever they've saved, a coordinator who is signed in can disable them under Team, but a volunteer with a script can first reach these limits:
- **The server's memory.** Once the book fills three quarters of it, most saves are refused, and sign-ins and long lists may be. Restart the server with more, and raise STET_MEMORY too if that's set. Nothing removes the notes.
- **64 MiB for all of their donors,** which is about 16,000 of the longest notes. Disabling them then leaves those donors assigned, and says so. Reassign them under Donors, fewer at a time.
- **64 MiB for one donor.** Nothing more can then be added to that history, not even a gift, short of going back to a backup.

## Reading the code
- Start with src/history.stet, src/follow_up.stet and src/standing.stet, which go from a donor's entries to their next step.
- src/state.stet says what's saved, src/state_rules.stet says how that may change, and src/access.stet says who may see it. src/privacy.stet proves that nothing leaks.
- src/gift_import.stet follows a sheet's row through the files in src/importing/. share/donor_names.stet says when two names are the same.
- src/mailings.stet draws up a mailing, and src/mailing_entries.stet logs it and strikes it out. Most other files in src/ also export what the page calls.
- site/src/ is the page, and share/ has the code that the page and the server both use. AGENTS.md says where tests go.

The page uses Stet's look, data table, dialogs, menus, toasts, combobox, icons, and the file button and drop zone from uploads. It leaves out the upload queue, since a sheet is checked before anything is saved, and tabs, since the choice of year filters one panel.

## Putting it online
Stet's pages are experimental. After a change to a saved type, run `stet accept` and commit saved/. An older book opens as it is, but back it up first: no earlier release can open a book that this one has used. The first start converts its donors, which can take twice the usual memory.

For a hosting service, run `stet release --verify --target x86_64-linux-gnu` and then `stet deploy docker`, which adds a Dockerfile and out/backup. Ship everything in out/, and give it these settings. `stet doc DEPLOY BACKUPS` has the rest.
- HOST=0.0.0.0 serves other machines, and PORT is 8080 by default. HOSTS lists the names that people call it by, separated by commas, such as notes.example.com or a router's nas.lan or nas.fritz.box. The server refuses any other, apart from an address or a local name such as localhost.
- STET_BEHIND_PROXY=https says that a proxy in front of it handles TLS. With no proxy, as on a local network, set it to `none`. Passwords and cookies then travel unencrypted.
- DATA is the folder that it saves in, which has to be on a disk that lasts. After the first start, set DATA_THERE=1, so that it won't start empty if that disk is missing. Back it up with `out/backup --from FOLDER --to NEW_FOLDER`, and never with cp.
- ADMIN_EMAIL and ADMIN_PASSWORD add a coordinator. Use an address that's yours, since its mail can reset the password. If no coordinator can sign in, a new address adds another.
- SMTP is the mail relay's HOST:PORT, and SMTP_LOGIN is user:password@HOST if it needs a login. MAIL_FROM is the sender's address, and SITE_URL is where a mail's links lead.
