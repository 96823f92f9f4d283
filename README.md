# Thank Before You Ask

A donor book for a small charity. It opens the next request only after the last gift has been acknowledged, and the donor has heard what it did.

Volunteers see their own donors sorted by next step, with the earliest day that a request is welcome, and log thank-yous, updates and requests. A coordinator records or imports gifts, assigns donors, and sees how much of last year's giving came from people who are still owed thanks or an update. NOTES.md has the rules.

## Starting it

    ADMIN_EMAIL=you@example.com ADMIN_PASSWORD=… stet run --watch

Open http://127.0.0.1:8081 and sign in with those, as the first coordinator. The empty book says what to do next. Volunteers join by invitation, and `stet run` prints each mail in place of sending it. Any coordinator can demote or disable another. This and the tests need Node 22.15 or later.

## What's proved
`stet prove` shows that no mutation, including one that's added later, can break these. They're also checked as each change is saved.

- A request opens only after a thank-you and then an update have followed every gift, and only the donor's own volunteer opens it.
- Nobody is asked against their recorded wishes, or in the quiet time after their update or an earlier request.
- Only a coordinator records or changes a gift, changes the settings, or adds, renames, assigns or removes a donor. A volunteer changes only their own donors.
- While a donor is in the book, none of their entries is removed, moved or redated. Each is signed by whoever logged it, and isn't dated in the future.

These are proved of single functions:

- A request is refused if the screen knew of a different number of gifts than the book has. That the page sends the number that it showed is only tested.
- The next step is to thank, or to update, exactly when that's owed. Once nothing is owed and no request is open, it's to ask exactly when the welcome day has come. That this day is no later than it has to be is only tested, and so is whether a request is still open.
- A query can look inside a saved donor only through one function, which lets in just their volunteer and coordinators. That nothing leaks in another way, as by a count, is only tested.
- When a coordinator adds, renames or imports, no donor is given a name that another has. Twins in an older book keep theirs. Which spellings count as one name is only tested, and so is that a free name is accepted.
- The parts of a year's giving add up to its total. Which gifts fall in that year, and which part each donor's go in, is only tested.

## What's only tested
Everything else, including the whole page, signing in, time zones, reading a spreadsheet, which donor a row's gift goes to, and that a sheet adds nothing the second time. `stet test --scripts` reads each screen back against answers that were worked out by hand. It also tries old screens, people acting at once, lost replies, crashes, strangers who call the server directly, and a book of 50,000 gifts. It checks generated spellings of names against a model, and measures the donor table in Chromium, which the tests therefore need.

## Reading the code
- Start with src/history.stet, src/follow_up.stet and src/standing.stet, which go from a donor's entries to their next step.
- src/state.stet and src/rules.stet say how saved data may change, and src/access.stet says who may see it. Most other files in src/ export what the page calls.
- src/donor_names.stet says when two names are the same.
- site/src/ is the page, and src/screens/ has most of its tests.

The page uses Stet's look, data table, dialogs, menus, toasts, combobox, icons, and the file button and drop zone from uploads. It leaves out the upload queue, since a sheet is checked before anything is saved, and tabs, since the choice of year filters one panel.

## Putting it online
Stet's pages are experimental. After a change to a saved type, run `stet accept` and commit saved/.

For a hosting service, run `stet release --verify --target x86_64-linux-gnu` and then `stet deploy docker`, which adds a Dockerfile and out/backup. Ship everything in out/, and give it these settings. `stet doc DEPLOY BACKUPS` has the rest.
- HOST=0.0.0.0 serves other machines, and PORT is 8080 by default. HOSTS lists the names that people call it by, separated by commas, such as notes.example.com or a router's nas.lan or nas.fritz.box. The server refuses any other, apart from an address or a local name such as localhost.
- STET_BEHIND_PROXY=https says that a proxy in front of it handles TLS. With no proxy, as on a local network, set it to `none`. Passwords and cookies then travel unencrypted.
- DATA is the folder that it saves in, which has to be on a disk that lasts. After the first start, set DATA_THERE=1, so that it won't start empty if that disk is missing. Back it up with `out/backup --from FOLDER --to NEW_FOLDER`, and never with cp.
- ADMIN_EMAIL and ADMIN_PASSWORD add a coordinator. Use an address that's yours, since its mail can reset the password. If no coordinator can sign in, a new address adds another.
- SMTP is the mail relay's HOST:PORT, and SMTP_LOGIN is user:password@HOST if it needs a login. MAIL_FROM is the sender's address, and SITE_URL is where a mail's links lead.
