# An Album in Both Directions

A page planner for a painting album that opens from the right in Persian and from the left in English. The master lists the paintings and drags them into order, and both editions are laid out side by side, with blanks where they're needed. Painters approve the placement of their own work, or ask for a change. Once everyone has agreed, the master releases the album and downloads the printer's page list. The app itself can be read in either language. NOTES.md has its rules.

    ADMIN_EMAIL=you@example.com ADMIN_PASSWORD=… SMTP=log stet run

Open the address that it prints, and sign in as that master. Invite painters under People. With `SMTP=log`, each invitation's link is printed instead of mailed. The server starts with no settings too, but then has nobody who can sign in.

`stet prove` checks the proofs, and `stet test --scripts` runs the tests, which need Node 22.15 or later, Python 3 and Chromium. Run `stet accept` after changing a saved type.

## What's proved
For any list of paintings (share/):
- A two-page painting faces itself, with its left half on the left and its right half on the right, in both editions.
- Each edition has every painting once, in the master's order and in its own direction. A painting faces the same thing in both.
- A one-page painting faces a blank only if it's last, the next painting can't share its opening, or the master asked for that.
- The neighbor that a painter is asked about is the one that both editions have.

For every mutation, and also checked on every write (src/state.stet):
- Only a painting's own painter can answer for it, and nobody else can remove that answer while the placement stands, short of deleting the album.
- An answer is dropped as soon as its painting faces something else.
- Only a master changes an album's title or paintings, releases it or deletes it.
- An album is released only if it has paintings and each is approved where it is, and its title, paintings and answers never change after that.

It's also proved that the one function that can open a request for a change does so only for its painter or a master. That the queries pass it the real caller is only tested.

## What's only tested
- All that the page draws, including the diagrams, the warnings and the page list. Chromium measures where the halves are, in both languages.
- That a fair change succeeds and does what was asked, and that one from an out-of-date screen is refused.
- Races, lost replies, crashes, reminders, pictures, and that outsiders see nothing.
- That the history and the notes are never rewritten, which is also checked on every write. So is a rule that a picture in use isn't replaced, though no test breaks that one on purpose.

A master says who painted what and who is invited, so the app can't stop one from crediting a painting to the wrong account. No native speaker has reviewed the Persian in site/catalogs/fa.json, and the mail for invitations and passwords is in English only.

## Reading the code
Start with share/openings.stet and share/editions.stet, which lay out the books for both the server and the page. src/album.stet has what happens to answers, src/album_rules.stet the rules, and src/access.stet who may see what. The screens are in site/src/, each with its own table of wording.

The page uses Stet's sortable list, data table, zoomable picture, uploads, dialogs, menus and toasts. It leaves out tabs, since an album's screens are links with their own addresses; the combobox, since a plain select holds an atelier's painters; panes, since the list and its preview scroll together; and undo, since a draft order has Discard.

## Putting it online
Stet's pages are experimental.

For a hosting service, run `stet release --verify --target x86_64-linux-gnu` and then `stet deploy docker`, which adds a Dockerfile and out/backup. Ship everything in out/, and give it these settings. `stet doc DEPLOY BACKUPS` has the rest.
- HOST=0.0.0.0 serves other machines, and PORT is 8080 by default. HOSTS lists the names that people call it by, separated by commas, such as notes.example.com or a router's nas.lan or nas.fritz.box. The server refuses any other, apart from an address or a local name such as localhost.
- STET_BEHIND_PROXY=https says that a proxy in front of it handles TLS. With no proxy, as on a local network, set it to `none`. Passwords and cookies then travel unencrypted.
- DATA is the folder that it saves in, which has to be on a disk that lasts. After the first start, set DATA_THERE=1, so that it won't start empty if that disk is missing. Back it up with `out/backup --from FOLDER --to NEW_FOLDER`, and never with cp.
- ADMIN_EMAIL and ADMIN_PASSWORD add the first master. Use an address that's yours, since its mail can reset the password. If no master can sign in, a new address adds another.
- SMTP is the mail relay's HOST:PORT, and SMTP_LOGIN is user:password@HOST if it needs a login. MAIL_FROM is the sender's address, and SITE_URL is where a mail's links lead.
