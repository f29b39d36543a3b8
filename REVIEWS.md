# Reviews

## 2027-01-09, at 0dbc4f5

I found one small bug, and none in the rules about kin, trades, papers or privacy.

### What I tried
- **On the built server:** promised kin as each of three ranches sees them; two half brothers whose last confirmations are sent at once; a visitor, a third ranch and an admin on someone else's trade; a secretary's tries at higher accounts; a repeated call; a kill and a restart; and a data file cut in half, which starts with the rows that are left and says so in the log.
- **Odd input:** numbers in other scripts, test dates at each limit, absurd page numbers, and names with line breaks or NUL through an SMTP relay, which also refused one address.
- **On the page:** a flag that comes, or a trade that's agreed or made, while a dialog is open; Forward with a dialog open; going offline; a lost reply and a restart on the last confirmation; a western time zone; and a phone's width.
- **Size:** up to 8,000 bulls on offer, against herds of 30 and 200 sires.
- I didn't try an upgrade from older data.

### Bugs
1. **A breed that's typed in lower case, or with a space after it, is ranked as another breed.** It only affects the order of matches.
   - Input: Ann offers Boone, an "Angus". Under Record a bull, Cy enters Low as "angus" and Spa as "Angus " (a phone's keyboard adds that space), both born in 2022, and Herf as "Hereford", born in 2023. He offers all three, and they have the same flags. Ann opens Matches.
   - Right answer: Low and Spa, and then Herf. NOTES.md says "fewest flags come first, then the same breed, and then the younger".
   - The program showed Herf first. Spa's card reads "Angus", just as Boone's does.

### For the owner to decide
Each of these follows the rules as they're written, and I saw each happen. The worst comes first.
1. **A second number clears a bull's record.** Bo's number 77 failed a trich test, and couldn't be offered. Bo recorded him again as 077, with the same name, father and year, and two passes. Ann saw him as clear, with his papers in order. Likewise, once Cy had recorded Atlas under a second number, Atlas's son was clear for a herd that his half brother serves. Should a likely duplicate be flagged, or the secretary be able to merge two records?
2. **A third ranch can pay for a trade that's about to be barred.** This is the open question in NOTES.md. Ann proposed Boone for Cash, and Dan for his half brother Clay, while both were clear. Bo and Cy each accepted from a clear screen, so Ann had agreed to both before there was a flag to see. Cy tested Clay and confirmed, still seeing "No kin on record". Then Cash moved, and Clay was barred.
3. **A confirmation outlasts a new flag.** Ann confirmed a clear trade. The incoming bull's pedigree was then disputed, Bo confirmed, and the bulls moved without Ann being asked again.
4. **A trich result that comes back after the handover can't be recorded by the ranch that ordered it.** Only his new ranch may.
5. **Passes from before a move count again if they're entered again.** Ann entered Cash's 50-day-old passes from Bo's ranch, and his papers were in order with no new test.
6. **Taking a bull in is never barred.** Requests were approved for a bull with a failed trich test, and for a half brother of one of the herd's sires.
7. **A secretary can move any bull without his ranch's consent,** by recording that he has left and then approving another ranch's request. Both steps are in his history.
8. **A sire who never stood on a ranch can be taken off its list without a trace.** His half brother went from ruled out to clear.
9. **Other members can guess at an agreed trade.** Its two bulls leave everyone's matches at the same moment.
10. **One member can stop others' matches from loading,** since anyone can join and there's no quota. README.md gives 32,000 bulls on offer as too many for a herd with 30 sires of unknown fathers. With 200 such sires, 4,000 came to 72 MB and 5,000 failed with status 507. The page of a ranch with 8,000 bulls took 22 s, though a small call by someone else was still answered at once.
