# Notes

## Open questions about the spec
- **In a saved volume, should an issue that a later one has overtaken have to meet it?** It doesn't. If an older build released No. 2 from page 11 while No. 1 had no release, No. 1 can still be released as 1–8, with a warning. It's closed, so no insert can fill the gap. Refusing could leave No. 1, and so every issue that waits for it, stuck for good. No new volume can get into this state.

## Rules that must always hold
### Page numbers
1. An issue's released pages run on from its first page, with no gap or overlap, and each article gets just as many as its count.
2. An article is released only when its own count and every earlier one are firm. So the blocker isn't released.
3. A release is never undone. A released article keeps its place, its length and its page numbers for good. Its pages belong for good to the manuscript ID that their preview showed, even as to case.
4. A release gives out exactly the numbers that its preview showed. It's refused if any count in the preview has changed since, even if that was changed back. So a count's revision never falls, and rises with each change to the count or its firmness.
5. A volume's released pages run on in the order of its issues, with no gap or overlap. A volume that an older build saved may already break this, but even there no page is released in two issues.
6. Moving an article, within an issue or to another, never loses or repeats one, and the others keep their order. No article is in two issues.
7. Every change to an issue is in its history, under the name of whoever made it, and the history is never rewritten.

### People
8. Only people who have been invited see anything. Each of them sees every issue.
9. A viewer changes nothing but their own account.
10. A production editor reports on their own articles, and on those that have no editor. They change nothing else in an issue.
11. Only a managing editor sets up issues, adds and assigns articles, sets the running order, releases pages, manages people and sees their email addresses.
12. Nobody is renamed or invited under a name that another account has, ignoring case and spaces at either end. That includes people who are invited or have left.

## Other rules that a user would notice
- Finished is the last stage, and needs a firm count. A count can be firm sooner, and numbering goes by firm counts alone. The board gives both figures.
- A managing editor may report on any article, and the history says who did.
- A release may stop short of all that's ready. A change behind its last article, or to a stage or a note, doesn't stop it. Nor does a corrected title. It's stopped if its articles' order or manuscript IDs, or the issue's volume, number or first page, aren't those that it showed.
- Making a count firm, or taking that back, counts as changing it. An editor can do either until the article is released.
- An issue's first release is refused until every lower-numbered issue of its volume has articles, all released. An empty one has to be filled or deleted, and numbers may be skipped.
- That release has to start on the page after the highest of theirs. The lowest-numbered issue may start anywhere. First pages are typed, and an insert is entered as an article.
- Once an issue has a release, the lower numbers of its volume are closed. No article can be added or moved to such an issue, and no issue can be set up with, or changed to, such a number. The refusal names the nearest higher issue that has a release.
- While a first release would be refused, the articles that would be ready are "On hold", on the board, the list of issues and the desk. The board names the lowest-numbered issue that it's waiting for, or else the page that it has to start at, or else the issue that its first article would overlap. Its own blocker, and the preview of moving that, are still shown.
- The preview of a first release says which issue and which numbers it would close.
- An issue that has a release goes on releasing, even in a saved volume that breaks those rules. Only an overlap stops it.
- An open release preview keeps its numbers until the person updates it.
- Moving the blocker from its preview is refused if the blocker, the articles or pages that would be freed, or the next to block has changed.
- A released article's stage, note, title, authors, kind and editor can still be corrected. For its title and authors, the history gives the old text and the new.
- After an issue's first release, its volume, number and first page are fixed. More articles can still be added at its end, until it's closed.
- A board, and its release preview, warn if its pages don't follow on from the nearest earlier issue of the volume that has articles. They also warn if they don't meet the nearest later one, once that has a release.
- An article that's added, or moved from another issue, goes last. A new one's count is an estimate.
- A first page is at most 999,999, so no issue can follow one that ends on that page or later.
- Every article starts on a new page and has 1 to 999 whole pages. There are no blank pages between articles.
- A new or changed manuscript ID loses any white space at either end, before its 30 characters are counted. README.md says what it may hold.
- No two articles share a manuscript ID, ignoring case, and no two issues share a volume and number.
- Only an issue with no articles can be deleted. Its history is kept, but no screen shows it.
- Removing an article, moving it to another issue or deleting an issue is refused if anything about it has changed since it was shown. The person can then press again.
- A "~" marks page numbers that rest on an estimate or are on hold. The contents list only released pages.
- Making a count firm clears the date by which it was expected. Dates go by the reader's calendar, and one that has passed only gets a warning. Its year is shown unless that's this year.
- An article leaves its editor's desk once it's both finished and released. If the editor leaves, it stays theirs until the managing editor reassigns it.
- People can change their own names, and the history shows who made each change by their present one. A line's text, such as whom an article was given to, keeps the name of the time.
- Two people who were saved with one name may each keep it. A withdrawn invitation frees its name. If "Managing editor" is taken, a new ADMIN_EMAIL's account is "Managing editor 2", and so on.
- The sample can only be loaded while there are no issues. It stays for good, and its released pages are as permanent as any.
