# Notes

## Open questions
- **Should proposals from before this release all be ended?** A bull's history shows whether his pedigree changed while one was open, and then it can't be accepted. But older data has no trace of a new breed, so for up to 30 days such a proposal could still be accepted. We left them open, since nearly all are sound.

## Rules that always hold
Kin
- No bull is suggested for a herd that he, his father, his son or a half brother has served.
- No such trade is proposed or accepted either, going by the records as they are at that moment.
- No match is clear if the bull, his father, his son or a half brother is known to have stood on that ranch.
- Every pairing that's ruled out says why.
- An unknown father is always flagged, whether it's the bull's or one of the herd's sires'. Two bulls whose fathers are unknown aren't taken for brothers.

Trades
- A trade moves both bulls together, or neither.
- A trade takes no sire out of any herd's history, so each bull stays among his old herd's sires.
- A trade fails if either bull has already gone elsewhere.
- Only his own ranch offers a bull.
- A trade is only proposed or made while both bulls are on offer.
- No trade is made for a bull whose number, year of birth, father or breed has changed since it was proposed.
- A live proposal falls through exactly when one of its bulls leaves, is taken off the exchange, or has one of those four changed. Naming an unknown father counts.
- Nobody takes a bull from another ranch, except by a trade that one of them proposed and the other accepted.
- A bull gets a new keeper only by a trade, or by the approval of his keeper or a secretary other than the new keeper.
- Nobody can change the terms of a proposal, or reopen one that was accepted, declined or withdrawn, or fell through.
- Only its two ranches can see a proposal and its messages. The secretary can't. Once a trade is made, each bull's history shows his move to every member.

Pedigrees
- Once a bull is in the herd book, only the secretary can change his number, his year of birth or a father who is on record.
- Each such correction is written in the bull's history, which is never changed. So is each move to or from a ranch.
- A father is in the herd book, and was born before his son. So no bull is his own ancestor.
- No two bulls have the same number.
- Only the secretary rules on a dispute.
- Only a ranch itself can take a sire out of its herd's history.
- No bull serves before the year of his birth, and no year of birth or of service is in the future when it's saved.

Who may do what
- A visitor sees only the sign-in page.
- A rancher sees the herd book, each ranch's sires and every dispute. They keep their own ranch's records, offer its bulls, propose and answer its trades, answer requests for the bulls that they keep, and can dispute any pedigree.
- The secretary also corrects pedigrees, rules on disputes, answers anyone else's request for a bull, and invites and disables ranchers.
- An admin can do what the secretary can, and gives out the roles.

## Other rules that a user would notice
Ranches and bulls
- Anyone with an email address can join, and there's no quota on what a member saves.
- Each rancher has one ranch, and each ranch has one rancher.
- A bull needs a number and a year of birth. Numbers are compared by their letters and digits, in any script, without case or accents.
- Mothers aren't recorded, so half brothers are bulls with the same father.
- Two records are never merged, so a bull who is recorded under two numbers counts as two.
- A search of the herd book reads only the first 400 bytes of what's typed.
- A bull is due to go two years after his first year in a herd, or three if the ranch breeds its heifers as two-year-olds. The year is the one in UTC.
- A herd lists each sire once, with a first and a last year.
- A bull's keeper is his ranch. If he's on none, it's the last one that had him, or else whoever recorded him.
- His keeper can name a father who was unknown, unless the secretary has struck one out.
- His keeper or the secretary can edit his name, breed and notes, and say that he was sold or has died.
- His keeper can take back a bull who is on no member's ranch at once. That goes in his history, as a new name does.
- Any ranch can list any bull among its sires, without asking.
- A bull who comes by a trade or is taken in is listed among the herd's sires from that year. If he served there before, he's in use again and keeps his first year. When one leaves, his service ends that year, unless the ranch had already ended it.
- His keeper can delete a bull until he has a son, a history, a dispute, a proposal or a place among another herd's sires.
- A rancher is warned of a bull on their own ranch whose close kin has served there. The warning names up to five of them, and counts the rest.

Requests
- Any other rancher who takes in such a bull only makes a request, which changes nothing until it's approved. A ranch has one waiting for a bull at most, and can ask again once it has ended.
- His keeper or a secretary approves or refuses it, and the asker can withdraw it. Nobody answers their own, even a secretary or an admin.
- An approval moves him to the asker's ranch in that year, and his history says who approved.
- His other requests end when he comes to a ranch or is deleted. A request doesn't stop his deletion, never expires, and stays if the asker is disabled.
- His keeper and the secretaries see the waiting requests, and the asker sees how each of their own ended. Nobody else sees one, and no email is sent.

Matches and trades
- Only offered bulls are matched. Those with the fewest flags come first, then the same breed, and then the younger.
- Only the brief's four kin bar a match. A grandfather, grandson, uncle, nephew or cousin among a herd's sires is flagged.
- A herd's history never lapses. The years say when a bull is due to go, and never clear a match.
- A bull who stands on a ranch, or ever has, and isn't among its sires is one flag if he's the incoming bull, or that bull's father, son or half brother. It names him, and is never a bar. His own unknown father or dispute adds no flag. One who was only recorded as off the ranch, or has been deleted, doesn't count.
- A match is also flagged if a herd has listed no sires, or if the pedigree of either bull or of a sire is in dispute. A flag never bars a trade.
- A bull can be in several proposals at once, but the same two bulls only in one. A ranch can make 20 proposals in a day.
- A proposal expires after 30 days by the server's clock, so setting that back can revive it, unless a bull's record has changed meanwhile.
- A proposal that has fallen through stays ended, even if the bull is offered again or his record is changed back. Both ranches see which bull it fell through for, and a changed record leaves both on offer.
- A proposal or an acceptance is stopped if the bulls' records or flags have changed since the rancher who sends it looked.
- Messages can be sent while a proposal is open, and after the trade is made.
- A rancher is emailed when the other ranch proposes, accepts or declines, and at the first of a run of messages.
- Disabling a member takes their bulls off the exchange.

Disputes
- A member can have one open dispute about each bull, and can withdraw it until it's ruled on.
- A ruling needs a reason, and settles just that dispute. The secretary can also correct a pedigree that nobody has disputed.
- A secretary may rule on their own ranch's bulls, and the ruling is shown under their name.
- A correction has to fit the other pedigrees, and no herd's years of service can block it.
- If a correction makes a bull younger than a herd's years allow, the earlier ones become his year of birth. When a later one makes him older, each moved year returns to what it was, or to his year of birth if that's later. His history says so both times.
- A moved year that has otherwise changed since stays, even if it's changed back. The first and last years count separately. One also stays moved if the clock has been set back to before what it was.
- A correction never undoes a trade that has been made.
