# Reviews

## 2027-01-09, of b6e6fe5
Three more bugs, none of which breaks the layout or lets anyone in. This looked where the review below didn't, and the code is the same, so that one's bugs are still open. The program wasn't changed.

### What was tried
All of it on the built server and in Chromium.
- Titles and names that mix scripts and digits, or print as nothing, on the screens in both languages.
- A draft order with Back, a sign-out, a restart, an outage, a change of language, and the album's release or deletion. Dragging by mouse, touch and keys.
- Pictures that are slow, offline, chosen twice, or left uploading, and whether they outlast a sign-out or their album.
- A request that's being written while its painting is given away, its album goes or its session ends. Double clicks, ten tabs, and two accounts in one browser.
- Widths from 320 to 1,024 pixels, six browser languages, and scrolling and printing page lists of up to 1,200 pages.
- 150 invitations and 300 reminders at once, old links, 25 released albums of 120 paintings, and paging through a long history.
- README.md's ADMIN_EMAIL, DATA_THERE and SITE_URL, and `stet release`. Its `--verify`, `stet deploy docker` and out/backup weren't tried to the end, since they need tools that this machine lacks.

### Bugs, worst first
**1. An order that the master has discarded is saved anyway, and its approvals are lost.**
- Input: Rose, Lion, Youth and Owl are all approved. The master drags Rose to third place, and presses “Save order” while the connection is down or the server is restarting. The bar still says “This order isn't saved yet”, so after 6 s they think better of it and press Discard. The connection comes back 3 s later.
- Right answer: Discard can't be pressed while the save is on its way, as a request's Cancel can't, or else it stops the save. NOTES.md says that trying out an order costs no approvals.
- What it did: Discard seemed to work. The bar went, and the screen had the old order and “4 of 4 approved”, with only “Waiting for the server” left. Then the discarded order came back, with “The order has been saved.” and “0 of 4 approved”. Saving the old order again doesn't bring the approvals back. Dragging Rose back, in place of Discard, ends the same way, and that move is dropped, though any other move is kept as a draft.

**2. The printer's page list takes a number off a title, and puts it after the painter's name.**
- Input: list “40 Columns”, in Persian “۴۰ ستون”, by Reza (رضا). Open Page list in each language.
- Right answer: each title reads as it was typed, as it does in the diagrams.
- What it did: read in Persian, the English edition's column shows “Columns · Reza 40”. Read in English, the Persian edition's column has ۴۰ beyond رضا in the same way. A released album shows that as “ready for the printer”. The spreadsheet's text is in the right order.
- Other screens do the like. Read in Persian, a title with no Persian form shows as “Columns 40” or “?Who Is It” in the master's list and the history. And after a painter puts U+202E at the end of their name, their next history entry is drawn backwards: “Sadiq.”noiL“ ot egnahc a rof deksa”.

**3. A title or a name that's only a direction mark is accepted, and prints as nothing.**
- Input: add Iris, with just a right-to-left mark (U+200F) as its Persian title. The field looks empty, and pasted Persian can leave such a mark behind. Or, as a painter, save just a left-to-right mark (U+200E) as your English name, and approve a painting. Then release the album.
- Right answer: by NOTES.md, the Persian edition uses the English where there's no Persian form, and a name needs its English form. A lone zero-width non-joiner is treated in both those ways.
- What it did: Iris has no title in the released Persian edition. The painter has no credit in either edition, released-pages.csv has “Lion · ”, and the history reads “ approved “Lion”.”, with nobody named.

### Known gaps, for the owner to decide
NOTES.md names the first two. All were tried, and could hurt someone.
- **A second invitation silently renames the first person.** Muin is invited, and has a painting listed. The master invites Farrukh, but types Muin's address by mistake. The only message is “The invitation is on its way.” Muin's painting is now credited to Farrukh, Muin's Persian name is gone, the neighbor's approval stands, and the album's history has no entry. Should a different name be asked about first?
- **Approvals doesn't show who can't answer.** A painter who is disabled, or hasn't accepted, is “Waiting” like any other. For a disabled one, “Remind by email” says “There's nobody left to remind.” One who hasn't accepted is mailed a link to Approvals, though they have no password, and nothing in that mail says how to get one. Should the screen and the mail say so?
- **One click outside “Ask for a change” throws the request away.** 700 typed characters went with no question, and the box was empty when it was opened again. After a reload or Back, the words are quoted in a notice. Should it ask first?
- **The page list's spreadsheet doesn't say which album it is.** Every album's is released-pages.csv, and its first row says only “Title page”. A corrected printing is a new album, so the printer can hold two files that look alike. Should it have the album's title?

## 2027-01-09, of f510cc7
Four bugs. The first three need a deploy or a race, and the last is wording. The program wasn't changed.

### What was tried
All of it on the built server and in Chromium, apart from one scene for bug 2.
- 40 random albums of up to 60 paintings, in every binding, against a separate model: both spreadsheets, the sheets, and the preview after moves and a change of binding. All agreed.
- 300 two-page paintings with the longest titles and requests. No screen took over about 4 s.
- Two masters editing at once, a draft order under other changes, and changes while a dialog is open.
- A stranger, a painter at a master's address, a demoted or disabled master, and 60 races of an objection with a release.
- Odd titles, names and addresses. Pictures that are huge, turned by EXIF or cut short. Both languages, a phone's width, and printing.
- A killed server, a second one on the same data, a store cut short, an upgrade from the previous build, and a mail relay that defers or refuses some painters.

### Bugs, worst first
**1. A tab that's open across the deploy gives the printer wrong pages, and calls them released.**
- Input: on the previous build (06fc509), list Youth, Dervish, Hunt (two pages) and Lion, sew them up to 2 sheets, and approve them all. Leave Page list open in one tab. Start this build on the same data, and release the album from a new tab. Then press “Download a spreadsheet” in the first.
- Right answer: Lion on page 7, as it was released, or a notice to reload. Rule 26 has every screen and spreadsheet agree, and rule 10 keeps a painting on the page that it was released on.
- What it did: the old tab changed by itself to “This is the released album, ready for the printer.”, and gave no notice. Its released-pages.csv has Lion on page 6, and the new tab's file of the same name has it on 7. Following its link to Sheets showed Lion on 6 too, on the outside of sheet 2 in place of the inside of sheet 1. NOTES.md only says that such a tab can't release or delete.

**2. A disabled person gets in, though no master who saw that has undone it.**
- Input: Muin is invited, and hasn't accepted. One master presses “Withdraw the invitation”, and the request is held up for 2 s. Meanwhile a second master disables Muin. The first then invites the same address again, and Muin follows the link.
- Right answer: Muin stays out, by rule 21, until a master has seen that they were disabled. A held-up Enable is refused for that reason, and so is inviting a disabled address.
- What it did: the withdrawal and the invitation both succeeded, and Muin signed in as a painter, who sees every album. The first master was told of no change, and People has no trace of the Disable.

**3. A change closes an objection that arrived after the master was warned.**
- Input: Youth and Night face each other, and both are approved. The master chooses a picture for Youth, and is warned that both will have to be approved again. While that's open, Night's painter asks for a change. The master then presses “Go ahead”.
- Right answer: a refusal, and a new warning at the next try. NOTES.md says of answers that “if the change would undo one that has arrived since, it's refused”, and rule 15 that no change undoes one that the master wasn't warned of.
- What it did: it saved the picture and closed the request, with no notice. Night is “Asked again”, so it can't be released unapproved, but the painter's words are now only in the history.

**4. Some refusals are in English when the app is read in Persian.**
- Input: as a painter reading Persian, open an album's /paintings address, which is the one that a master is on while planning, or /people. Or, as a master reading Persian, withdraw an invitation that has just been accepted.
- Right answer: a message in Persian, as other refusals have. README.md says that the app can be read in either language.
- What it did: the page's heading was “You don't have permission to do that.”, with its full stop on the wrong side. The master got “That account may be in use, so it can't be withdrawn.”

### Known gaps, for the owner to decide
README.md or NOTES.md names each of these. They were tried, and could hurt someone.
- **A master can release over an objection, under the objector's name.** Sadiq asked for a change. The master renamed themselves “Sаdiq”, with a Cyrillic а, took the painting, approved it and released. The page list looks just as if Sadiq had agreed. The history reads “Sаdiq gave “Night” from Sadiq to Sаdiq”, and “Sаdiq approved”. Should a name that mixes alphabets be refused?
- **Persian names can be doubled with no ill will.** على, with the Arabic keyboard's ى (U+0649), is accepted beside علی. So is رضا in the joined letter forms that a copy from a PDF can give. Each looks the same as the name that's taken, and so does “azeR” after U+202E, beside “Reza”. Should these count as taken?
- **Answers have no limit.** One painter's script sent 5,000 requests in 8 s, and the server grew from 24 to 56 MB. Should there be one?
- **A printout of Sheets can part a gathering from its heading.** With 40 two-page paintings, “Gathering 3” was at the foot of one page, under gathering 2's sheet, and its own sheet was on the next with no heading. That went on for the pages that followed. The page numbers and the halves were right. Is Sheets meant to be printed?
