# Reviews

## 2027-01-08, at 802320c
Two bugs were found, both in dialogs. No page was released twice, and no released page changed.

### What was tried
- **The built server:** eight callers tried about 10,000 random changes at once, while it was killed three times. No article was lost or repeated, and each volume's figures matched a separate count. A visitor was refused. With 12,000 articles in 240 issues, the slowest call that was timed took 0.1 s. Data from the build at 6ca54a8 opened correctly.
- **The page:** dialogs left open while someone else reported, released, moved, renumbered, deleted or put back. Also double presses, Back with a dialog open, random steps, wrong addresses, the years 1 and 9999, the longest IDs and very long titles, a phone's width, and the CSV.
- **The claims:** slips were made in a copy, to see which the prover would miss. README.md now says what that showed.

### Bugs
**1. "Remove" promises that an article can be put back, in an issue where it never can.** This takes a volume that an older build saved.
- **Input:** with the build at 6ca54a8, Vol. 5, No. 1 starts on page 1 with A (firm, 10) and B (firm, 4), and No. 2 starts on page 15 with C (firm, 10). Release A and C. Upgrade, remove B, and at once press "Put back".
- **Right answer:** B goes back on 11–14, or else the question warns that this removal is final. The ticket is for someone who removes the wrong row, and they go by that question.
- **What it did:** it asked "Remove B? … It can be put back from the list of removed articles." Then it refused: "Vol. 5, No. 1 is closed, since Vol. 5, No. 2 has released pages." Adding B again is refused too. So pages 11–14, which were ready to release, stay empty for good.

**2. "Move to another issue" changes its own destination while it's open, and the move goes through.**
- **Input:** Vol. 5 has No. 1 and No. 2. On No. 1, choose "Move to another issue" for B. The dialog shows "Vol. 5, No. 2", so leave that alone. Another managing editor sets up Vol. 6, No. 1. A second later, press "Move it".
- **Right answer:** B goes to Vol. 5, No. 2, or else the press is stopped with a reason, as it is when B itself has changed. Nobody chose Vol. 6.
- **What it did:** the field switched to the new issue, and B went there with no message. The history says "moved B from Vol. 5, No. 1 to Vol. 6, No. 1". The field also switches if the issue that it shows is deleted. A destination that was picked by hand stays.

### For the owner to decide
Each of these was seen. NOTES.md or README.md allows all but the last.
1. **An ordinary release can make a removal final, with no warning.** Of A, B and C, remove B, and release A and C. The preview doesn't mention B, and "Put back" is refused from then on. That's the usual course when a blocker is withdrawn. If B is retyped, the old B stays listed, with a button that can't work. Should it go last instead? This is NOTES.md's open question.
2. **Deleting an issue can destroy an article that the person never saw.** While "Delete Vol. 5, No. 2?" is open for an issue with no articles and no list, someone else moves B there and removes it. "Delete it" succeeds. B's details and report are gone, and no screen says what became of it. Should a list that has changed stop the deletion?
3. **A production editor can pass as the managing editor in the history.** Pia renames herself `Managing  editor`, with two spaces, and her lines then read just like the managing editor's. A name with a zero-width space is accepted too. README.md's example of this gap is a Cyrillic letter, but the space bar is enough.
4. **A release can give pages to a title that its preview didn't show.** While the preview is open, B's title becomes "Another paper", under the same ID. The preview keeps "Paper B", and the release succeeds.
5. **Old data can mislead.** If No. 1 was released as 101–110 and No. 2 as 91–100, No. 2's next article is "Ready to release" on 101–120, and the volume says that nothing holds it up. The release is then refused. And beside an old "JC‑1" with a non-breaking hyphen, a new "JC-1" is accepted.
6. **The CSV adds apostrophes, which a printer or an indexer would get.** The IDs `2027-0412`, `0012` and `27/114` come out as `'2027-0412` and so on, and the title `Spin states 0,+1,-1` as `Spin states 0,'+1,-1`. That stops Excel from changing or running them. Is the file for Excel, or for import?

## 2027-01-08, a second review, at 66ed6e6
Two more bugs were found: the app can't be put online as README.md says, and a preview can act on another article than it was opened for. The code is the same as at 802320c, so the bugs above are still open.

### What was tried
- **Running it:** README.md's steps for starting it and putting it online. An upgrade from eb6d424 with a board open, going back to that build, two servers on one folder, and data files cut short. Backups couldn't be tried, because of bug 1.
- **Accounts and mail:** a relay that's busy, refuses an address or isn't set, and a restart with mail waiting. Odd and taken addresses, an invitation's link through to signing in, and two managing editors demoting each other at once, 60 times.
- **The built page, in Chromium:** two changes in a row under an open preview, a change during a drag, the keyboard, ten tabs, and a restart, an ended session or a change of account with a form open. Also numbers typed in English and German, three time zones, the desk's search and sorting, 522 lines of history, and printing the contents of 260 articles.

### Bugs
**1. The app can't be put online, or backed up, as README.md says.**
- **Input:** in a clean clone, run `stet release --verify --target x86_64-linux-gnu`, from "Putting it online".
- **Right answer:** a release in out/, to which `stet deploy docker` adds a Dockerfile and out/backup. README.md gives no other way to ship it or to back it up.
- **What it did:** "FAILED: 5 errors. Nothing was built." Each is an unproved guard in src/issue.stet, at lines 88 (two), 175, 369 and 412, and says "Claims can't help here, because the page may run this code". Plain `stet release` fails too, as it does at eb6d424. `stet deploy docker` and `stet deploy backup` then refuse, since there's no release. The gate doesn't show this: `stet prove --thorough` passes, and `stet build` and `stet run` work.

**2. "Hold it over" and "Move it to the end" can move another article than the preview was opened for, and aren't stopped.**
- **Input:** Vol. 5 starts at 1. No. 1 has A (firm, 10), B (estimate, 4), C (firm, 5) and D (firm, 6), and No. 2 has E (firm, 3). On No. 1, press "Preview the move", which is about B. While it's open, Pia makes B firm, and two seconds later takes C back to an estimate. Press "Hold it over".
- **Right answer:** the press is refused, and nothing moves. NOTES.md says of both moves that they're refused if the blocker has changed since the preview. That's what happens if Pia makes the same two changes in the other order.
- **What it did:** the dialog redrew itself for C, and the first press went through: "moved C from Vol. 5, No. 1 to Vol. 5, No. 2". "Move it to the end" moves C too. Holding over also went through at the first press in each of these:
  - B is made firm, and then a new article is added. The new one is held over, from the board or the volume's screen.
  - B is made firm, and then taken back with a new count and note. The ticket's case 8 says that a new note alone stops it.
  - An empty No. 2 is deleted, and then No. 7 is set up. B goes to No. 7.

### For the owner to decide
Each of these was seen, and no rule forbids it.
1. **A blocker whose editor has left is on nobody's desk, and its board doesn't say so.** After Raj is disabled, the board still reads "About 10 pages · Accepted · Raj". NOTES.md says that it stays his until it's reassigned, but nothing prompts that. Should it be marked, or go on the managing editor's desk?
2. **"Update the preview" keeps how many articles were chosen, and not which.** Of A, B, C and D, choose to release up to B. Someone moves C to the front. The updated preview is of C and A, so it has one that was left out on purpose. It shows that, but a release can't be undone.
3. **An issue that's changed to a new volume brings its old page with it.** Change an issue on ~2314 to No. 1 of a new volume. "First page" is filled in as 2314, becomes 2321 when an earlier estimate grows, and is saved with nothing typed. Should it start blank, as in "New issue"?
4. **"New issue" changes its own number while it's open.** It suggests No. 3, someone else sets up No. 3, and "Create issue" makes No. 4 with no message. That's like the first review's bug 2, though the extra issue can be deleted.
5. **With both previews side by side, the dialog opens with the focus on "Move it to the end".** So pressing Enter twice on "Preview the move" moves the blocker. With one preview, the focus is on "Close".
6. **An invitation that the mail relay refuses still shows as "Invited".** Only the server's log says that it was never sent.
