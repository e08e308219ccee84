# Notes

## Open questions about the spec
- **Should hosting go back to `stet deploy docker`?** The ticket wants README.md's steps to work as written, but that one needs Stet's extra tools, which this copy doesn't have. So the project has its own Dockerfile and backup tool, and README.md leaves that step out. Stet's own tool would also end the sign-ins in a restored backup, which this one doesn't.

## Rules that must always hold
### Page numbers
1. An issue's released pages run on from its first page, with no gap or overlap, and each article gets just as many as its count.
2. An article is released only when its own count and every earlier one are firm. So the blocker isn't released.
3. A release is never undone. A released article keeps its place, its length and its page numbers for good. Its pages belong for good to the manuscript ID that their preview showed, even as to case.
4. A release gives out exactly the numbers that its preview showed. It's refused if any count in the preview has changed since, even if that was changed back. So a count's revision never falls, and rises with each change to the count or its firmness.
5. A volume's released pages run on in the order of its issues, with no gap or overlap. A volume that an older build saved may already break this, but even there no page is released in two issues.
6. Moving an article, within an issue or to another, never loses or repeats one, and the others keep their order. No article is in two issues.
7. Every change to an issue is in its history, under the name of whoever made it, and the history is never rewritten. A shift of its pages isn't a change to it.
8. An issue without a release always follows on from the lower numbers, with nothing retyped. It starts after their highest page, estimates included, or on the volume's first page if they have none. A first release fixes its start for good, so no shift changes a released page.
9. Holding over frees exactly the articles, on exactly the pages, that its preview showed.
10. An article that's put back has exactly the details and report that it had when it was removed.
11. Putting back adds that one article, once. It never changes a released article's place or pages, and the others keep their order.
12. A move takes the article that was chosen to the place that was chosen, or is refused with a reason and moves nothing.

### People
13. Only people who have been invited see anything. Each of them sees every issue.
14. A viewer changes nothing but their own account.
15. A production editor reports on their own articles, and on those that have no editor. They change nothing else in an issue.
16. Only a managing editor sets up issues, types a volume's first page, adds, assigns, removes and puts back articles, sets the running order, holds articles over, releases pages, manages people and sees their email addresses.
17. Nobody is renamed or invited under a name that another account has, ignoring case and spaces at either end. That includes people who are invited or have left.

### Hosting
18. The app can be built for hosting as README.md says.
19. A restored backup has all that had been saved when it was taken.

## Other rules that a user would notice
- Finished is the last stage, and needs a firm count. A count can be firm sooner, and numbering goes by firm counts alone. The board gives both figures.
- A managing editor may report on any article, and the history says who did.
- A release may stop short of all that's ready. A change behind its last article, or to a stage or a note, doesn't stop it. Nor does a corrected title. It's stopped if its articles' order or manuscript IDs, or the issue's volume, number or first page, aren't those that it showed.
- Making a count firm, or taking that back, counts as changing it. An editor can do either until the article is released.
- An issue's first release is refused until every lower-numbered issue of its volume has articles, all released. An empty one has to be filled or deleted, and numbers may be skipped.
- Only a volume's first page is typed. It's given when an issue is set up in, or changed to, a volume that has no issues, even one that used to. It can be edited on the lowest-numbered issue until that has a release, and that goes in the issue's history. It's refused on any other issue, or if someone else has just changed it.
- A volume's first page stays when its issues are set up, deleted or renumbered. In a saved volume it's that of the lowest issue, and issues with a release keep their pages.
- A shift doesn't stop an issue's open forms from being saved. It does put a preview of a release or a move out of date, since that gives pages. An insert is entered as an article.
- Once an issue has a release, the lower numbers of its volume are closed. No article can be added, moved or put back in such an issue, and no issue can be set up with, or changed to, such a number. The refusal names the nearest higher issue that has a release.
- While a first release would be refused, the articles that would be ready are "On hold", on the board, the list of issues and the desk. The board says that it would start after page 999,999, or else names the lowest-numbered issue that it's waiting for, or else the issue that its first article would overlap. Its own blocker, and the preview of moving that, are still shown.
- The preview of a first release says which issue and which numbers it would close.
- An issue that has a release goes on releasing, even in a saved volume that breaks those rules. Only an overlap stops it. An issue that a later one has overtaken needn't meet it. If it follows on into that one's pages, it can be given a later number, or its articles moved.
- An open release preview keeps its numbers until the person updates it.
- Moving the blocker from its preview is refused if the blocker, the articles or pages that would be freed, or the next to block has changed.
- Whatever stops a move from its preview does so however many changes came before it, even if it was changed back or there was nothing to preview in between. So does "Hold it over" appearing in an open dialog. Each of the two buttons is refused once, and then acts on the preview that's shown. On a volume's screen, the dialog closes if its issue leaves the volume.
- A volume's blocker is its first count that isn't firm, in the order of its issues. If an empty issue with articles after it comes sooner, that's named instead, and then no article is the blocker.
- A volume's screen gives the page that releasing issue after issue would reach, and the firm and the finished articles behind that, in all and by issue. Numbering also stops at an issue that would start after page 999,999.
- The blocker's board adds how many wait in later issues, and later boards name it and link to it. Each board keeps its own figures. That and the reason for a hold are one notice.
- A desk has volumes' blockers first, then issues' own, and then the other estimates. "A firm count frees" is only said of a volume's blocker, and counts on through later issues, to where numbering would next stop.
- Holding over sends a volume's blocker to the end of the volume's next issue, which may be empty. It isn't offered if there's none, or if the blocker is its issue's only article. It's refused if the blocker, its report or details, the receiving issue or its number, the freed articles or pages, or the next to block has changed since the preview.
- A released article's stage, note, title, authors, kind and editor can still be corrected. For its title and authors, the history gives the old text and the new.
- After an issue's first release, its volume and number are fixed. More articles can still be added at its end, until it's closed.
- In a saved volume, a board and its release preview warn if its pages don't follow on from the nearest earlier issue of the volume that has articles. They also warn if they don't meet the nearest later one, once that has a release.
- An article that's added, or moved from another issue, goes last. A new one's count is an estimate.
- A volume's first page is at most 999,999. An issue that would start after that page is on hold, and no change is refused for causing that.
- Every article starts on a new page and has 1 to 999 whole pages. There are no blank pages between articles.
- A new or changed manuscript ID loses any white space at either end, before its 30 characters are counted. README.md says what it may hold.
- No two articles share a manuscript ID, ignoring case, and no two issues share a volume and number.
- A board lists the articles that were removed from its issue, latest first, if there are any. Those that an older build removed aren't listed. A removed article takes no pages, is in no figure, desk or contents, and leaves its manuscript ID free.
- An article is put back just before the one that followed it when it was last removed. It goes last if none did, or if that one has been released or isn't in the issue now. It keeps its editor, even one who has left. The history gives its place.
- Putting back is refused if the article is already back, the issue is closed, or another article has its manuscript ID. A refusal doesn't take it off the list.
- In a closed issue, the question before a removal says that it's final, and why. In any other it says that the article can be put back.
- Only an issue with no articles can be deleted. Removed ones don't count, and their list goes with it, as it then stands. Its history is kept, but no screen shows it.
- Removing an article, moving it to another issue or deleting an issue is refused if anything about it has changed since it was shown. The person can then press again.
- "Move to another issue" suggests the latest other issue, and then keeps to that or to the one that's picked. If that's deleted, the field says so, and the move is refused until another is picked. If it's given another volume or number, or the article leaves its issue and comes back, the move is refused once.
- A "~" marks page numbers that rest on an estimate, and all those of an issue that's on hold, in its heading, its strip and the preview of a move too. A volume's figure, and the preview of holding over, give pages as they'd be released in turn, with no "~". The contents list only released pages.
- Making a count firm clears the date by which it was expected. Dates go by the reader's calendar, and one that has passed only gets a warning. Its year is shown unless that's this year.
- An article leaves its editor's desk once it's both finished and released. If the editor leaves, it stays theirs until the managing editor reassigns it.
- People can change their own names, and the history shows who made each change by their present one. A line's text, such as whom an article was given to, keeps the name of the time.
- Two people who were saved with one name may each keep it. A withdrawn invitation frees its name. If "Managing editor" is taken, a new ADMIN_EMAIL's account is "Managing editor 2", and so on.
- The sample can only be loaded while there are no issues. It stays for good, and its released pages are as permanent as any.
