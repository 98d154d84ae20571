# An Album in Both Directions

A page planner for a painting album that opens from the right in Persian and from the left in English. The master lists the paintings and drags them into order, and both editions are laid out side by side, with blanks where they're needed. A painting that faces a blank is on the odd page, except in an album that was released before that was so. An album is loose leaves, or is sewn in gatherings, with each two-page painting on one piece of paper. Painters approve the placement of their own work, or ask for a change. Once everyone has agreed, the master releases the album and downloads the printer's page list, and a sewn album's sheets. The app itself can be read in either language. NOTES.md has its rules.

    ADMIN_EMAIL=you@example.com ADMIN_PASSWORD=… SMTP=log stet run

Open the address that it prints, and sign in as that master. Invite painters under People. With `SMTP=log`, each invitation's link is printed instead of mailed. The server starts with no settings too, but then has nobody who can sign in.

`stet prove` checks the proofs, and `stet test --scripts` runs the tests, which need Node 22.15 or later, Python 3 and Chromium. Run `stet accept` after changing a saved type.

## What's proved
For any list of paintings, in any binding (share/):
- A two-page painting faces itself, with its left half on the left and its right half on the right, in both editions.
- Each edition has every painting once, in the master's order and in its own direction. A painting faces the same thing in both, and has the same page numbers.
- A one-page painting faces a blank only if it's last, the next painting can't share its opening, or the master asked for that.
- Such a painting is on the odd page, or on the even one in an album that was released that way. Its blank isn't marked as added for sewing. Exchanging the two moves no other page, and changes no count of pages, blanks or gatherings.
- The neighbor that a painter is asked about is the one that both editions have, and neither edition has a painting anywhere else. So neither a binding nor that exchange changes what a painting faces.

For any sewn album (share/sewing.stet, share/sheets.stet):
- It has the openings that loose leaves would, in their order, and fills its gatherings exactly. Each of those has from one sheet up to the binding's limit.
- Each two-page painting is at the middle of a gathering, and no middle is left blank while a painting is still to come. Wholly blank openings come only before a two-page painting or the colophon.
- In both editions, each two-page painting is across the inside of one sheet, with its left half on the left and its right half on the right. No half is printed without its other half beside it.
- The sheets, folded and nested, make exactly the book that the diagrams are drawn from, with every page once. The even page is on the left in English, and on the right in Persian.

These stop at which face is on which page. Drawing the faces is only tested. So is the choice of thicknesses: that it gives the fewest pages, and breaks ties as it should, is checked against trying every choice, on all albums of up to eight openings and on some longer ones.

For every mutation, and also checked on every write (src/state.stet):
- Only a painting's own painter can answer for it, and nobody else can remove that answer while the placement stands, short of deleting the album.
- Only a master changes an album's title, paintings or binding, releases it or deletes it.
- An album is released only if it has paintings and each is approved where it is, and its title, paintings, binding and answers never change after that. So no page of either edition has a painting opposite something that its painter didn't approve, or has objected to.
- A picture isn't replaced or removed while a painting has it, so a released album keeps its pictures.
- The history and the requests are saved under their real authors, and are never rewritten. They go only with their album, which leaves no rows behind.
- Each new history entry is saved with the name that its author has then.
- Nobody comes to share a name with another person, in either edition, apart from a master whom the settings add. Telling whether two names are the same, and whether they already were, is only tested (src/names.stet).

The same goes for these, which a new release also checks on all the saved albums before it starts:
- An album's paintings have different ids. That a new painting's id is unused isn't proved, but checked each time that one is added.
- An answer is dropped as soon as its painting faces something else, and a painting has at most one.
- A picture that a painting is given is saved with its album.

For particular calls. Some of these assume the checks on ids and answers just above:
- The plan that an album's screens are sent has its saved title, paintings and binding, and after a release, the names that were released. It asks for lone paintings on the odd page, or after a release, on the page that was released. It calls a painting approved, disputed or unanswered just as the saved answers do (src/album.stet). Which of the unanswered ones are "asked again" is only tested.
- For any new list of paintings, the master's warning names just the answers that saving it drops, and the preview shows the answers that are left (share/forecast.stet, src/album_claims.stet). That holds if nobody answers in between. Even if someone does, a new list is only saved if it keeps every answer that the master wasn't warned of (src/paintings.stet). That each form warns about the list that it then saves, and reports just what it warned of, is only tested.
- A new order is saved with the same paintings, in the order that was asked for. That a fair one is accepted is only tested.
- A painter's answer is accepted exactly when the painting is theirs, it stands as they saw it, and the album isn't released. It's then saved as they gave it, with a request's words. It changes no other answer, and raises the painting's revision, so that an answer from an earlier screen no longer matches. That moving a painting keeps its revision is only tested.
- A master's release is accepted exactly when the album is as they saw it, has paintings, is all approved and isn't released yet. What's released has the title, the paintings, the binding, the page for lone paintings and the painters' names that they saw. That each painter is given their own name is only tested.
- A master's change of binding is accepted exactly when the album has the binding that they saw, and isn't released. It changes nothing else in the album, so every answer stands, and a different binding adds an entry with both to the history (src/albums.stet). That the screen sends the binding that it showed is only tested.
- A name is refused as taken only if someone else has it, and is otherwise saved as it was given (src/account.stet). That both forms pass on what was typed is only tested.
- The history sends each entry's saved names, title and deed, so a new name changes no entry that has its author's. An edit that changes a painting's painter adds an entry with both painters' names (src/history.stet, src/paintings.stet).
- An Enable or a promotion goes ahead exactly when it brings the account's present revision, and a Disable or a demotion needs none. Each of the four raises that revision, which never falls, and no other call enables, disables, promotes or demotes anyone (src/people.stet). That the screen sends the revision that it showed is only tested.
- Only one function can open a request for a change, and only for its painter or a master. A request's words make no difference to the plan or the history that anyone else is sent, or to a refusal (src/privacy.stet). That says nothing of timing, and the other routes are only tested.

The proofs take Stet's store and sign-in on trust. They're about calls that return, so they don't rule out a panic or a full disk.

## What's only tested
- All that the page draws, including the diagrams and their marks for gatherings, the counts of pages and blanks, the wording of warnings, the page list, and the sheets with their spreadsheet. That includes each screen's putting a lone painting on the page that the plan asks for, the Binding dialog's focus, and the rows of links on a phone.
- That an album of 300 two-page paintings can be sewn, rearranged, released and downloaded, on the built server (test/sewn_album.py). In an album that large, the preview follows a drop in about a third of a second or less, which was measured by hand.
- Which half of a picture each page shows. A script uploads a red and blue one, and reads the pixels of both editions on each screen, in both languages. A scene does the like for the sketches. No test looks at a printout.
- That the Persian wording has left and right, and the two editions, the right way round.
- That adding, editing, removing and renaming succeed and do what was asked, and that an edit or a picture from an out-of-date screen is refused.
- The counts on the shelf, what each history entry says, races, lost replies, crashes, reminders, and that outsiders see nothing.
- That a refused invitation adds nobody and sends nothing, and that an invitation, a mailed link or a restart lets no disabled person back in.
- The mail's wording, and how long its links last.
- That an earlier build's data opens, and that the albums it released keep their pages, on three small stores that such builds wrote (src/old_data.tests).
- That only a master can set someone else's name, which is also checked on every write.

The app can't tell every look-alike name: “Reza” with a Cyrillic е, or with a full stop after it, counts as another name. Nor can it know who really painted what. A master says that, and who is invited, so one can still credit a painting to the wrong account, though the history shows it. No native speaker has reviewed the Persian in site/catalogs/fa.json or in the mail.

## Reading the code
Start with share/openings.stet, share/sewing.stet and share/editions.stet, which lay out the books for both the server and the page, and share/sheets.stet, which puts their pages on sheets. src/album.stet has what happens to answers, src/album_rules.stet the rules, src/album_claims.stet the terms that the claims use, src/names.stet which names count as the same, and src/access.stet who may see what. The screens are in site/src/, each with its own table of wording.

The page uses Stet's sortable list, data table, zoomable picture, uploads, dialogs, menus and toasts. It leaves out tabs, since an album's screens are links with their own addresses; the combobox, since a plain select holds an atelier's painters; panes, since the list and its preview scroll together; and undo, since a draft order has Discard.

## Putting it online
Stet's pages are experimental.

For a hosting service, run `stet release --verify --target x86_64-linux-gnu` and then `stet deploy docker`, which adds a Dockerfile and out/backup. Ship everything in out/, and give it these settings. `stet doc DEPLOY BACKUPS` has the rest.
- HOST=0.0.0.0 serves other machines, and PORT is 8080 by default. HOSTS lists the names that people call it by, separated by commas, such as notes.example.com or a router's nas.lan or nas.fritz.box. The server refuses any other, apart from an address or a local name such as localhost.
- STET_BEHIND_PROXY=https says that a proxy in front of it handles TLS. With no proxy, as on a local network, set it to `none`. Passwords and cookies then travel unencrypted.
- DATA is the folder that it saves in, which has to be on a disk that lasts. After the first start, set DATA_THERE=1, so that it won't start empty if that disk is missing. Back it up with `out/backup --from FOLDER --to NEW_FOLDER`, and never with cp.
- ADMIN_EMAIL and ADMIN_PASSWORD add the first master. Use an address that's yours, since its mail can reset the password. If no master can sign in, a new address adds another.
- SMTP is the mail relay's HOST:PORT, and SMTP_LOGIN is user:password@HOST if it needs a login. MAIL_FROM is the sender's address, and SITE_URL is where a mail's links lead.

There's no limit on answers, and each stays in its album's history, in memory. So a painter with a script can take several MB of the server's memory a second, until nobody can save. Watch the server's memory. Disabling that painter stops the growth, but only deleting the album frees it, and a released album can't be deleted.
