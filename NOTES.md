# Notes

## Open questions
- **Is "close kin" more than the four that the brief lists?** We bar only those four. A grandfather, grandson, uncle, nephew or cousin among a herd's sires is flagged, and the ranchers decide.
- **Should mothers be recorded?** The brief only has fathers, so half brothers here are bulls with the same father. Two bulls out of one cow aren't noticed, and the page says so.
- **Does a herd's history ever lapse?** We take it that it doesn't, since a sire's granddaughters stay in a herd long after he has left. The years say when a bull is due to go, and never clear a match.
- **Should the association approve each member?** Today anyone with an email address can join, and the secretary can disable them. share/joining.stet makes it by invitation.

## Rules that always hold
Kin
- No bull is suggested for a herd that he, his father, his son or a half brother has served.
- No such trade is proposed or accepted either, going by the records as they are at that moment.
- Every pairing that's ruled out says why.
- An unknown father is always flagged, whether it's the bull's or one of the herd's sires'. Two bulls whose fathers are unknown aren't taken for brothers.

Trades
- A trade moves both bulls together, or neither.
- A trade fails if either bull has already gone elsewhere.
- Nobody takes a bull from another ranch, except by a trade that one of them proposed and the other accepted.
- Nobody can change the terms of a proposal, or reopen one that has ended.
- Only its two ranches can see a proposal and its messages. The secretary can't.

Pedigrees
- Once a bull is in the herd book, only the secretary can change his number, his year of birth or a father who is on record.
- Each such correction is written in the bull's history, which is never changed.
- A father is in the herd book, and was born before his son. So no bull is his own ancestor.
- No two bulls have the same number.
- Only the secretary rules on a dispute.
- Only a ranch itself can take a sire out of its herd's history.

Who may do what
- A visitor sees only the sign-in page.
- A rancher sees the herd book, each ranch's sires and every dispute. They keep their own ranch's records, offer its bulls, propose and answer its trades, and can dispute any pedigree.
- The secretary also corrects pedigrees, rules on disputes, and invites and disables ranchers.
- An admin can do what the secretary can, and gives out the roles.
