# Reviews

## 2027-01-09, at 0dbc4f5

I found one small bug, and none in the rules about kin, trades, papers or privacy.

### What I tried
- **On the built server:** promised kin as each of three ranches sees them; two half brothers whose last confirmations are sent at once; a visitor, a third ranch and an admin on someone else's trade; a secretary's tries at higher accounts; a repeated call; a kill and a restart; and a data file cut in half, which starts with the rows that are left and says so in the log.
- **Odd input:** numbers in other scripts, test dates at each limit, absurd page numbers, and names with line breaks or NUL through an SMTP relay, which also refused one address.
- **On the page:** a flag that comes, or a trade that's agreed or made, while a dialog is open; Forward with a dialog open; going offline; a lost reply and a restart on the last confirmation; a western time zone; and a phone's width.
- **Size:** up to 8,000 bulls on offer, against herds of 30 and 200 sires.
- I didn't try an upgrade from older data.

### Bugs
1. **A breed that's typed in lower case, or with a space after it, is ranked as another breed.** It only affects the order of matches.
   - Input: Ann offers Boone, an "Angus". Under Record a bull, Cy enters Low as "angus" and Spa as "Angus " (a phone's keyboard adds that space), both born in 2022, and Herf as "Hereford", born in 2023. He offers all three, and they have the same flags. Ann opens Matches.
   - Right answer: Low and Spa, and then Herf. NOTES.md says "fewest flags come first, then the same breed, and then the younger".
   - The program showed Herf first. Spa's card reads "Angus", just as Boone's does.

### For the owner to decide
Each of these follows the rules as they're written, and I saw each happen. The worst comes first.
1. **A second number clears a bull's record.** Bo's number 77 failed a trich test, and couldn't be offered. Bo recorded him again as 077, with the same name, father and year, and two passes. Ann saw him as clear, with his papers in order. Likewise, once Cy had recorded Atlas under a second number, Atlas's son was clear for a herd that his half brother serves. Should a likely duplicate be flagged, or the secretary be able to merge two records?
2. **A third ranch can pay for a trade that's about to be barred.** This is the open question in NOTES.md. Ann proposed Boone for Cash, and Dan for his half brother Clay, while both were clear. Bo and Cy each accepted from a clear screen, so Ann had agreed to both before there was a flag to see. Cy tested Clay and confirmed, still seeing "No kin on record". Then Cash moved, and Clay was barred.
3. **A confirmation outlasts a new flag.** Ann confirmed a clear trade. The incoming bull's pedigree was then disputed, Bo confirmed, and the bulls moved without Ann being asked again.
4. **A trich result that comes back after the handover can't be recorded by the ranch that ordered it.** Only his new ranch may.
5. **Passes from before a move count again if they're entered again.** Ann entered Cash's 50-day-old passes from Bo's ranch, and his papers were in order with no new test.
6. **Taking a bull in is never barred.** Requests were approved for a bull with a failed trich test, and for a half brother of one of the herd's sires.
7. **A secretary can move any bull without his ranch's consent,** by recording that he has left and then approving another ranch's request. Both steps are in his history.
8. **A sire who never stood on a ranch can be taken off its list without a trace.** His half brother went from ruled out to clear.
9. **Other members can guess at an agreed trade.** Its two bulls leave everyone's matches at the same moment.
10. **One member can stop others' matches from loading,** since anyone can join and there's no quota. README.md gives 32,000 bulls on offer as too many for a herd with 30 sires of unknown fathers. With 200 such sires, 4,000 came to 72 MB and 5,000 failed with status 507. The page of a ranch with 8,000 bulls took 22 s, though a small call by someone else was still answered at once.

## 2027-01-09, at 35bd0ff

This second review looked where the first didn't. I found two bugs, both on the page, and none in the server.

### What I tried
- **Upgrades** from four earlier releases (5270def, ce3bb4b, e31d2f1 and f7165be), each with made, open and ended trades, messages, a dispute, an unused invitation and a tab left open. I then went back to each, and forward again. All went as README.md says.
- **The forms, in Chromium:** recording a bull, with mistakes, a reload and Back; the bull picker with odd names; striking out a father; two people who edit or correct one bull; a sire's years; double clicks; and the herd book's search, sort and pages.
- **An open page, as things change:** the list of matches, a trade that ends under a typed message, a proposal that expires, papers that lapse at midnight, and a session that ends before someone else signs in.
- **The server:** joining with an invited address, a mail relay that's down across a kill, a clock that's set back across a restart, a second server on the same data, and DATA_THERE with no data.
- I couldn't try out/backup or the Dockerfile, since `stet deploy` needs tools that weren't installed.

### Bugs
1. **Matches can switch to another of the rancher's bulls unannounced, and Propose then offers the wrong one.**
   - Input: Ann offers Boone and Dan, Bo offers four bulls, and Cy offers Rio. Ann proposes Dan for Rio. She opens Dan's matches and scrolls down to Bo's third bull, Ely. Cy accepts. Five seconds later, Ann presses Propose on Ely's card.
   - Right answer: nothing is proposed, and she's told that Dan is no longer on offer. She chose Dan, and NOTES.md says that a proposal "is stopped if the bulls' records or flags have changed since the rancher who sends it looked". The same press is stopped if Ely has only been renamed.
   - The program proposed Boone for Ely and emailed Bo, with no question. The address still named Dan, the heading was off the screen, and the cards hadn't moved. Only their small labels had changed from Dan to Boone.
   - The other bull can be the wrong one too. At the top of the list, a newly offered bull's card took the place of Cash's, and a press there 1.5 s later proposed him.
2. **A secretary can't dispute a pedigree from the page.**
   - Input: Cy, who has a ranch, is made a secretary, and opens the page of Bo's bull Cash.
   - Right answer: he can dispute it, and so flag Cash's matches while the facts are checked. NOTES.md gives a secretary a rancher's rights, the Disputes screen says "Any member can dispute a pedigree from the bull's page", and the server takes the call from him.
   - The program offered only Correct pedigree, Edit his details, and He was sold or has died.

### For the owner to decide
As before, each follows the rules as they're written, I saw each happen, and the worst comes first.
1. **Nobody is told when an agreed trade falls through.** Ann had confirmed Dan for Rio, and then Rio failed a trich test. She got no email, and no count beside Trades. The messages closed at once, so Cy's "don't come" was refused. No email was sent when a rancher was disabled, either. She could set out with the trailer.
2. **Anyone can pose as another ranch.** A stranger joined with Bo's name, ranch name and town. Ann's trade, its messages and her email all gave them as Bo.
3. **Whoever first recorded a herd's sire decides who his father is.** Cy recorded Tom as off the ranch, and Ann listed him among her sires. She wasn't allowed to name his father. Cy named Cash's father as Tom's, which barred the agreed trade that Ann had confirmed for Cash. Only a secretary can undo that.
4. **A change of breed leaves no trace.** A secretary with a ranch of his own changed the breed of Bo's promised bull, and changed it back. That ended the agreed trade, and nothing in the bull's history or the trade said what had changed, or who had changed it.
5. **Disable takes one click, with no question, and Enable doesn't undo it.** The rancher's agreed trade and proposal stayed ended.
6. **A bull can be given to a disabled ranch.** Nothing on the request said that the asker was disabled. His keeper approved it, and could then do nothing more with his record.
7. **An upgrade's gaps give no warning.** A proposal for an Angus was agreed though he had become a Hereford before the upgrade. A bull was clear for a ranch that his half brother had left before it, though that brother's history says so.
8. **A bull is clear for a herd that his great-grandfather served,** with the whole line on record. The badge for that reads "No kin on record".
9. **Tags that differ only in where the dash is count as one number.** Once Ann had recorded 4-21, Bo couldn't record 42-1.
