# Notes

## Open questions
There are none.

## Rules that always hold
Kin
- No bull is suggested for a herd that he, his father, his son or a half brother has served.
- No such trade is proposed, accepted or confirmed either, going by the records as they are at that moment.
- No match is clear if the bull, his father, his son or a half brother is known to have stood on that ranch.
- No bull is shown to a rancher as clear for their herd while his father, son or half brother is promised to it.
- A third ranch is never told that its bull's kin is promised to another herd.
- Every flag for a promised relative is true when it's shown, and none bars a proposal, an acceptance or a confirmation.
- Every pairing that's ruled out says why.
- An unknown father is always flagged, whether it's the bull's or one of the herd's sires'. Two bulls whose fathers are unknown aren't taken for brothers.

Trades
- A trade moves both bulls together, or neither.
- A trade moves its bulls only when both ranches have confirmed, and at that moment both bulls' papers are in order and neither is barred.
- No bull moves on a confirmation that was given before a dispute was raised about either bull, or about a bull who was then a sire of either herd. Disputes from before the release that brought this rule don't count.
- A bull is in one agreed trade at most. While he is, he stays on his ranch and can't be offered.
- A trade takes no sire out of any herd's history, so each bull stays among his old herd's sires.
- A trade fails if either bull has already gone elsewhere.
- Only his own ranch offers a bull.
- A proposal is only sent for the two bulls that the rancher was asked about.
- A trade is only proposed or agreed while both bulls are on offer.
- No trade is made for a bull whose number, year of birth, father or breed has changed since it was proposed.
- A live proposal falls through exactly when one of its bulls leaves, is taken off the exchange, or has one of those four changed. Naming an unknown father counts.
- An agreed trade falls through exactly when one of its bulls leaves, fails a trich test or has one of those four changed, or one of its ranchers is disabled.
- No agreed trade falls through without an email to each of its ranchers who isn't disabled.
- Nobody takes a bull from another ranch, except by a trade that one of them proposed, the other accepted and both confirmed.
- A bull gets a new keeper only by a trade, or by the approval of his keeper or a secretary other than the new keeper.
- Nobody can change the terms of a proposal, or reopen one that was accepted, declined, withdrawn or called off, or fell through.
- Only its two ranches can see a proposal or an agreed trade, and its messages. The secretary can't. Others see only that a promised bull isn't on offer. Once a trade is made, each bull's history shows his move to every member.

Health
- A bull with a failed trich test that stands is never on offer, or in a live proposal or an agreed trade.
- Only the ranch where a bull stands records his tests. No test is dated in the future or before his year of birth when it's recorded.
- A test is never edited or deleted, and a bull who has one is never deleted.
- Only a secretary who isn't his keeper strikes a test out. It stays shown, and counts for nothing.
- Nobody strikes out a test that they recorded.

Pedigrees
- Once a bull is in the herd book, only the secretary can change his number, his year of birth or a father who is on record.
- Each such correction is written in the bull's history, which is never changed. So is each move to or from a ranch.
- A father is in the herd book, and was born before his son. So no bull is his own ancestor.
- No two bulls have the same number.
- Only the secretary rules on a dispute.
- Only a ranch itself can take a sire out of its herd's history.
- No bull serves before the year of his birth, and no year of birth or of service is in the future when it's saved.

Who may do what
- A visitor sees only the sign-in page.
- A rancher sees the herd book, each ranch's sires, every test and every dispute. They keep their own ranch's records, record its bulls' tests, offer its bulls, propose, answer, confirm and call off its trades, answer requests for the bulls that they keep, and can dispute any pedigree.
- The secretary also corrects pedigrees, rules on disputes, strikes out tests, answers anyone else's request for a bull, and invites and disables ranchers.
- An admin can do what the secretary can, and gives out the roles.

## Other rules that a user would notice
Ranches and bulls
- Anyone with an email address can join, and there's no quota on what a member saves.
- Each rancher has one ranch, and each ranch has one rancher.
- A bull needs a number and a year of birth. Numbers are compared by their letters and digits, in any script, without case or accents.
- Breeds that differ only in capitals or spaces are one breed, in older records too, so "RedAngus" is "red angus". Accents count. A breed is shown as it was typed, and respelling it changes no order or search, ends no trade, and stops no decision.
- Mothers aren't recorded, so half brothers are bulls with the same father.
- Two records are never merged, so a bull who is recorded under two numbers counts as two.
- A search of the herd book reads only the first 400 bytes of what's typed.
- A bull is due to go two years after his first year in a herd, or three if the ranch breeds its heifers as two-year-olds. The year is the one in UTC.
- A herd lists each sire once, with a first and a last year.
- A bull's keeper is his ranch. If he's on none, it's the last one that had him, or else whoever recorded him.
- His keeper can name a father who was unknown, unless the secretary has struck one out.
- His keeper or the secretary can edit his name, breed and notes, and say that he was sold or has died.
- His keeper can take back a bull who is on no member's ranch at once. That goes in his history, as a new name does.
- Any ranch can list any bull among its sires, without asking.
- A bull who comes by a trade or is taken in is listed among the herd's sires from that year. If he served there before, he's in use again and keeps his first year. When one leaves, his service ends that year, unless the ranch had already ended it.
- His keeper can delete a bull until he has a son, a history, a dispute, a proposal, a test or a place among another herd's sires.
- A rancher is warned of a bull on their own ranch whose close kin has served there. The warning names up to five of them, and counts the rest.

Health papers
- A test is for trich or breeding soundness, and has a date, a pass or a fail, and the vet's name. Days are UTC. The name has the same limit as a member's, and a reason for striking out or calling off has the same as a dispute's.
- A bull's papers are in order when he has a trich pass at most 60 days old and a soundness pass at most 180 days old, both recorded since he last came to his ranch, no failed soundness test dated on or after that soundness pass, and no failed trich test at all.
- His passes stop counting as he leaves a ranch, so a bull who is on none has no papers in order, and one who comes back needs new tests. A failure counts wherever it was recorded.
- My herd, his page, matches, and live or agreed trades show until when his papers are in order, or everything that's wrong with them. Papers change no verdict or order, and aren't needed to offer, propose or accept.
- A failed trich test takes him off the exchange, whatever its date, and is given as the cause that his proposals fell through.
- Striking out needs a reason, and can't be undone. It doesn't offer him again, or reopen a trade.
- A secretary whose ranch is trading for a bull can strike out his tests. One that its own recorder struck out under an earlier release stays struck out.
- Tests never block a correction. One that a correction leaves dated before his birth still counts.
- Recording or striking out a test adds nothing to his history, and sends no email unless it ends an agreed trade.

Requests
- Any other rancher who takes in such a bull only makes a request, which changes nothing until it's approved. A ranch has one waiting for a bull at most, and can ask again once it has ended.
- His keeper or a secretary approves or refuses it, and the asker can withdraw it. Nobody answers their own, even a secretary or an admin.
- An approval moves him to the asker's ranch in that year, and his history says who approved.
- His other requests end when he comes to a ranch or is deleted. A request doesn't stop his deletion, never expires, and stays if the asker is disabled.
- His keeper and the secretaries see the waiting requests, and the asker sees how each of their own ended. Nobody else sees one, and no email is sent.

Matches and trades
- Only offered bulls are matched. Those with the fewest flags come first, then the same breed, and then the younger.
- Matches opens on the rancher's first offered bull, unless they chose one, and stays with him until they choose another. If they no longer offer him, it says so, proposes nothing, and links to those that they do.
- Propose asks first, naming both bulls. If either has come off the exchange or changed by the time of the answer, nothing is proposed, and the rancher is told why.
- Only the brief's four kin bar a match. A grandfather, grandson, uncle, nephew or cousin among a herd's sires is flagged.
- A herd's history never lapses. The years say when a bull is due to go, and never clear a match.
- A bull who stands on a ranch, or ever has, and isn't among its sires is one flag if he's the incoming bull, or that bull's father, son or half brother. It names him, and is never a bar. His own unknown father or dispute adds no flag. One who was only recorded as off the ranch, or has been deleted, doesn't count.
- A bull is promised to a herd while an agreed trade would bring him there, even one that's barred. An open proposal doesn't count.
- In matches, on a trade's page and on a bull's page, each father, son or half brother who is promised to the herd that a bull would join is one flag, which names him. That's besides any bar or flag for his having served or stood there. A bull is never flagged for being promised himself.
- Only the two ranches of that relative's trade get the flag. For anyone else it changes no verdict or order, and makes no screen stale.
- A match is also flagged if a herd has listed no sires, or if the pedigree of either bull or of a sire is in dispute. A flag never bars a trade.
- A bull can be in several proposals at once, but the same two bulls only in one. A ranch can make 20 proposals in a day.
- A proposal expires after 30 days by the server's clock, so setting that back can revive it, unless a bull's record has changed or he has failed a trich test meanwhile.
- A proposal that has fallen through stays ended, even if the bull is offered again or his record is changed back. Both ranches see which bull it fell through for, and a changed record leaves both on offer.
- A proposal, an acceptance or a confirmation is stopped if the bulls' records or flags have changed since the rancher who sends it looked. A new test or the other ranch's confirmation isn't such a change.
- Messages can be sent while a proposal is open. Once a trade has been agreed they stay open, however it ends.
- A rancher is emailed when the other ranch proposes, accepts, declines, confirms or calls off, and at the first of a run of messages. No email quotes a message or a reason.
- Disabling a member takes their bulls off the exchange.

Agreed trades
- Accepting only makes a trade agreed. Nothing moves, but both bulls come off the exchange, so their other proposals fall through. An agreed trade never expires.
- Each ranch confirms the handover, in either order, and only while both bulls' papers are in order and neither is barred. The second confirmation moves both bulls, in that year.
- Each new dispute about one of its bulls, or about a past or present sire of either herd, cancels a confirmation that has been given, whoever raises it. Withdrawing it or ruling on it doesn't bring that back. The trade stays agreed, and can be confirmed with the dispute still open.
- The ranch that had confirmed is emailed, and that's tried until the relay takes it. Until it confirms again, the trade's page tells both ranches which bull was disputed. Whoever raised the dispute learns nothing of the trade.
- Otherwise a confirmation stands until the trade ends, even if papers lapse or a bar or a flag appears meanwhile. It counts from when the server takes it. Confirming again while it stands changes nothing, and sends no email.
- Until the bulls move, either ranch can call it off, even one that has confirmed. Both see the reason, or why it fell through.
- When an agreed trade falls through, each of its ranchers is emailed once, even the one who caused it. The email names the bulls, and leaves the cause to the trade's page. It's tried until the mail relay takes it, where other mail is given up after three days.
- The bulls of an ended trade stay off the exchange until they're offered again.
- My herd shows which of the rancher's bulls are promised. The count beside Trades is the proposals to answer, and the agreed trades that they could confirm now and haven't.
- Trades that were made under an earlier release stay made. Its open proposals stay open, and take these steps.

Disputes
- A member can have one open dispute about each bull, and can withdraw it until it's ruled on.
- A ruling needs a reason, and settles just that dispute. The secretary can also correct a pedigree that nobody has disputed.
- A secretary can raise a dispute as any member can. They may rule on their own dispute, and on their own ranch's bulls, and the ruling is shown under their name.
- A correction has to fit the other pedigrees, and no herd's years of service can block it.
- If a correction makes a bull younger than a herd's years allow, the earlier ones become his year of birth. When a later one makes him older, each moved year returns to what it was, or to his year of birth if that's later. His history says so both times.
- A moved year that has otherwise changed since stays, even if it's changed back. The first and last years count separately. One also stays moved if the clock has been set back to before what it was.
- A correction never undoes a trade that has been made.
