# Reviews

## 2027-01-08, at 802320c
Two bugs were found, both in dialogs. No page was released twice, and no released page changed.

### What was tried
- **The built server:** eight callers tried about 10,000 random changes at once, while it was killed three times. No article was lost or repeated, and each volume's figures matched a separate count. A visitor was refused. With 12,000 articles in 240 issues, the slowest call that was timed took 0.1 s. Data from the build at 6ca54a8 opened correctly.
- **The page:** dialogs left open while someone else reported, released, moved, renumbered, deleted or put back. Also double presses, Back with a dialog open, random steps, wrong addresses, the years 1 and 9999, the longest IDs and very long titles, a phone's width, and the CSV.
- **The claims:** slips were made in a copy, to see which the prover would miss. README.md now says what that showed.

### Bugs
**1. "Remove" promises that an article can be put back, in an issue where it never can.** This takes a volume that an older build saved.
- **Input:** with the build at 6ca54a8, Vol. 5, No. 1 starts on page 1 with A (firm, 10) and B (firm, 4), and No. 2 starts on page 15 with C (firm, 10). Release A and C. Upgrade, remove B, and at once press "Put back".
- **Right answer:** B goes back on 11–14, or else the question warns that this removal is final. The ticket is for someone who removes the wrong row, and they go by that question.
- **What it did:** it asked "Remove B? … It can be put back from the list of removed articles." Then it refused: "Vol. 5, No. 1 is closed, since Vol. 5, No. 2 has released pages." Adding B again is refused too. So pages 11–14, which were ready to release, stay empty for good.

**2. "Move to another issue" changes its own destination while it's open, and the move goes through.**
- **Input:** Vol. 5 has No. 1 and No. 2. On No. 1, choose "Move to another issue" for B. The dialog shows "Vol. 5, No. 2", so leave that alone. Another managing editor sets up Vol. 6, No. 1. A second later, press "Move it".
- **Right answer:** B goes to Vol. 5, No. 2, or else the press is stopped with a reason, as it is when B itself has changed. Nobody chose Vol. 6.
- **What it did:** the field switched to the new issue, and B went there with no message. The history says "moved B from Vol. 5, No. 1 to Vol. 6, No. 1". The field also switches if the issue that it shows is deleted. A destination that was picked by hand stays.

### For the owner to decide
Each of these was seen. NOTES.md or README.md allows all but the last.
1. **An ordinary release can make a removal final, with no warning.** Of A, B and C, remove B, and release A and C. The preview doesn't mention B, and "Put back" is refused from then on. That's the usual course when a blocker is withdrawn. If B is retyped, the old B stays listed, with a button that can't work. Should it go last instead? This is NOTES.md's open question.
2. **Deleting an issue can destroy an article that the person never saw.** While "Delete Vol. 5, No. 2?" is open for an issue with no articles and no list, someone else moves B there and removes it. "Delete it" succeeds. B's details and report are gone, and no screen says what became of it. Should a list that has changed stop the deletion?
3. **A production editor can pass as the managing editor in the history.** Pia renames herself `Managing  editor`, with two spaces, and her lines then read just like the managing editor's. A name with a zero-width space is accepted too. README.md's example of this gap is a Cyrillic letter, but the space bar is enough.
4. **A release can give pages to a title that its preview didn't show.** While the preview is open, B's title becomes "Another paper", under the same ID. The preview keeps "Paper B", and the release succeeds.
5. **Old data can mislead.** If No. 1 was released as 101–110 and No. 2 as 91–100, No. 2's next article is "Ready to release" on 101–120, and the volume says that nothing holds it up. The release is then refused. And beside an old "JC‑1" with a non-breaking hyphen, a new "JC-1" is accepted.
6. **The CSV adds apostrophes, which a printer or an indexer would get.** The IDs `2027-0412`, `0012` and `27/114` come out as `'2027-0412` and so on, and the title `Spin states 0,+1,-1` as `Spin states 0,'+1,-1`. That stops Excel from changing or running them. Is the file for Excel, or for import?
