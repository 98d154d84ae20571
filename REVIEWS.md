# Reviews

## 2027-01-09, of f510cc7
Four bugs. The first three need a deploy or a race, and the last is wording. The program wasn't changed.

### What was tried
All of it on the built server and in Chromium, apart from one scene for bug 2.
- 40 random albums of up to 60 paintings, in every binding, against a separate model: both spreadsheets, the sheets, and the preview after moves and a change of binding. All agreed.
- 300 two-page paintings with the longest titles and requests. No screen took over about 4 s.
- Two masters editing at once, a draft order under other changes, and changes while a dialog is open.
- A stranger, a painter at a master's address, a demoted or disabled master, and 60 races of an objection with a release.
- Odd titles, names and addresses. Pictures that are huge, turned by EXIF or cut short. Both languages, a phone's width, and printing.
- A killed server, a second one on the same data, a store cut short, an upgrade from the previous build, and a mail relay that defers or refuses some painters.

### Bugs, worst first
**1. A tab that's open across the deploy gives the printer wrong pages, and calls them released.**
- Input: on the previous build (06fc509), list Youth, Dervish, Hunt (two pages) and Lion, sew them up to 2 sheets, and approve them all. Leave Page list open in one tab. Start this build on the same data, and release the album from a new tab. Then press “Download a spreadsheet” in the first.
- Right answer: Lion on page 7, as it was released, or a notice to reload. Rule 26 has every screen and spreadsheet agree, and rule 10 keeps a painting on the page that it was released on.
- What it did: the old tab changed by itself to “This is the released album, ready for the printer.”, and gave no notice. Its released-pages.csv has Lion on page 6, and the new tab's file of the same name has it on 7. Following its link to Sheets showed Lion on 6 too, on the outside of sheet 2 in place of the inside of sheet 1. NOTES.md only says that such a tab can't release or delete.

**2. A disabled person gets in, though no master who saw that has undone it.**
- Input: Muin is invited, and hasn't accepted. One master presses “Withdraw the invitation”, and the request is held up for 2 s. Meanwhile a second master disables Muin. The first then invites the same address again, and Muin follows the link.
- Right answer: Muin stays out, by rule 21, until a master has seen that they were disabled. A held-up Enable is refused for that reason, and so is inviting a disabled address.
- What it did: the withdrawal and the invitation both succeeded, and Muin signed in as a painter, who sees every album. The first master was told of no change, and People has no trace of the Disable.

**3. A change closes an objection that arrived after the master was warned.**
- Input: Youth and Night face each other, and both are approved. The master chooses a picture for Youth, and is warned that both will have to be approved again. While that's open, Night's painter asks for a change. The master then presses “Go ahead”.
- Right answer: a refusal, and a new warning at the next try. NOTES.md says of answers that “if the change would undo one that has arrived since, it's refused”, and rule 15 that no change undoes one that the master wasn't warned of.
- What it did: it saved the picture and closed the request, with no notice. Night is “Asked again”, so it can't be released unapproved, but the painter's words are now only in the history.

**4. Some refusals are in English when the app is read in Persian.**
- Input: as a painter reading Persian, open an album's /paintings address, which is the one that a master is on while planning, or /people. Or, as a master reading Persian, withdraw an invitation that has just been accepted.
- Right answer: a message in Persian, as other refusals have. README.md says that the app can be read in either language.
- What it did: the page's heading was “You don't have permission to do that.”, with its full stop on the wrong side. The master got “That account may be in use, so it can't be withdrawn.”

### Known gaps, for the owner to decide
README.md or NOTES.md names each of these. They were tried, and could hurt someone.
- **A master can release over an objection, under the objector's name.** Sadiq asked for a change. The master renamed themselves “Sаdiq”, with a Cyrillic а, took the painting, approved it and released. The page list looks just as if Sadiq had agreed. The history reads “Sаdiq gave “Night” from Sadiq to Sаdiq”, and “Sаdiq approved”. Should a name that mixes alphabets be refused?
- **Persian names can be doubled with no ill will.** على, with the Arabic keyboard's ى (U+0649), is accepted beside علی. So is رضا in the joined letter forms that a copy from a PDF can give. Each looks the same as the name that's taken, and so does “azeR” after U+202E, beside “Reza”. Should these count as taken?
- **Answers have no limit.** One painter's script sent 5,000 requests in 8 s, and the server grew from 24 to 56 MB. Should there be one?
- **A printout of Sheets can part a gathering from its heading.** With 40 two-page paintings, “Gathering 3” was at the foot of one page, under gathering 2's sheet, and its own sheet was on the next with no heading. That went on for the pages that followed. The page numbers and the halves were right. Is Sheets meant to be printed?
