# Notes

## Open questions
There are none.

## Rules that always hold
Kin
- No bull is suggested for a herd that he, his father, his son or a half brother has served, however long ago. No such trade is proposed, accepted or confirmed either, going by the records at that moment. Every pairing that's ruled out says why.
- No match is clear if he or one of those kin is known to have stood on that ranch, and no bull is shown to a rancher as clear for their herd while one of those kin is promised to it.
- An unknown father is always flagged, whether it's the bull's or a sire's. Two bulls whose fathers are unknown aren't taken for brothers.
- Every flag is true when it's shown, and none bars a trade.

Trades
- Only his own ranch offers a bull, and a trade is only proposed or agreed while both bulls are on offer. A proposal is only sent for the two bulls that the rancher was asked about.
- A trade moves both bulls together or neither, and only when both ranches have confirmed. At that moment neither has gone elsewhere, both have their papers in order, and neither is barred.
- No bull moves on a confirmation that was given before a dispute was raised about either bull, or about a past or present sire that either herd then listed. Disputes from before the release that brought this rule don't count.
- A bull is in one agreed trade at most. While he is, he stays on his ranch and can't be offered.
- A live proposal or an agreed trade falls through exactly when one of its bulls leaves, fails a trich test or has his number, year of birth, father or breed changed, when one of its ranchers is disabled, or, until it's agreed, when either bull comes off the exchange. Naming an unknown father counts as a change.
- No agreed trade falls through without an email to each of its ranchers who isn't disabled.
- Nobody changes the terms of a proposal, or reopens one that was answered, withdrawn or called off, or fell through.
- Only its two ranches can see a trade or its messages. Others, even the secretary, aren't told that a bull is promised, and see only that he isn't on offer, and then his move.
- A bull gets a new keeper only by a trade that one ranch proposed, the other accepted and both confirmed, or, if he's on no ranch, by a request that his keeper or a secretary approves. Nobody answers their own request.

Health
- A bull with a failed trich test that stands is never on offer, or in a live proposal or an agreed trade.
- Only the ranch where a bull stands records his tests, and never with a date in the future or before his year of birth.
- A test is never edited or deleted. Only a secretary who isn't his keeper, and didn't record it, strikes one out. It then stays shown, and counts for nothing.

The herd book
- Only the secretary rules on a dispute, or changes a bull's number, his year of birth or a father on record.
- Each change to a pedigree, and each move to or from a ranch, is written in the bull's history, which is never changed.
- No two bulls have the same number. A father is in the herd book, and was born before his son.
- A bull who has a son, a history, a dispute, a proposal, a test or a place among another herd's sires is never deleted.
- Only a ranch itself takes a sire out of its herd's history, and a trade never does.
- No bull serves before the year of his birth, and no year of birth or of service is in the future when it's saved.

Who may do what
- A visitor sees only the sign-in page.
- A rancher sees the herd book, each ranch's sires, every test and every dispute. They keep their own ranch's records and make its trades, answer requests for the bulls that they keep, and can dispute any pedigree.
- The secretary also corrects pedigrees, rules on disputes, strikes out tests, answers anyone else's request, and invites and disables ranchers. An admin also gives out the roles.

## Other rules that a user would notice
Ranches and bulls
- Each rancher has one ranch, and each ranch has one rancher. Days and years are those of UTC.
- A bull needs a year of birth, and a number with a digit in it. Numbers are compared in any script, without case or accents.
- Breeds that differ only in capitals or spaces are one breed, so "RedAngus" is "red angus". Accents count. A breed is shown as it was typed, and respelling it changes nothing else.
- A search of the herd book reads only the first 400 bytes of what's typed.
- A bull is due to go two years after his first year in a herd, or three if the ranch breeds its heifers as two-year-olds.
- A bull's keeper is his ranch. If he's on none, it's the last one that had him, or else whoever recorded him.
- His keeper or the secretary can edit his name, breed and notes, and say that he was sold or has died. A new name goes in his history. His keeper can also delete him, and can name a father who was unknown, unless the secretary has struck one out.
- A herd lists each sire once, with a first and a last year, and can list any bull without asking.
- A bull who comes to a ranch by a trade or is taken in is listed among its sires from that year, or keeps his first year if he served there before. When he leaves, his service ends that year, unless it had ended already.
- A rancher is warned of a bull on their own ranch whose close kin has served there. The warning names up to five, and counts the rest.

Health papers
- A test is for trich or breeding soundness, and has a date, a pass or a fail, and the vet's name, of up to 100 characters. A reason for striking out or calling off can have 1,000.
- A bull's papers are in order when he has a trich pass at most 60 days old and a soundness pass at most 180 days old, both recorded since he last came to his ranch, no failed soundness test dated on or after that soundness pass, and no failed trich test at all. A failure counts wherever it was recorded, and a bull on no ranch has no papers in order.
- My herd, his page, matches, and live or agreed trades show until when his papers are in order, or everything that's wrong with them. Papers change no verdict or order, and are only needed to confirm.
- Striking out a test needs a reason, and can't be undone. It doesn't offer him again, or reopen a trade. Neither a test nor a strike goes in his history.

Requests
- His keeper takes back a bull who is on no ranch at once. Any other rancher only makes a request, which changes nothing until it's approved. That moves him to their ranch, and his history says who approved.
- A ranch has one request waiting for a bull at most, can withdraw it, and can ask again once it has ended. A request ends when he comes to a ranch or is deleted. It never expires, and stays if the asker is disabled.
- His keeper and the secretaries see the waiting requests, and the asker sees how each of their own ended. Nobody else sees one, and no email is sent.

Matches
- Those with the fewest flags come first, then the same breed, and then the younger.
- Matches opens on the rancher's first offered bull, unless they chose one, and stays with him. If they no longer offer him, it says so, and links to those that they do.
- A match is flagged for a grandfather, grandson, uncle, nephew or cousin among a herd's sires, for a herd with no sires, and for a dispute about either bull or a sire.
- The bull himself, his father, a son or a half brother is one flag if he has ever stood on the ranch and isn't among its sires. That relative's own unknown father or dispute adds none. One who was only recorded as off the ranch, or has been deleted, doesn't count.
- A father, son or half brother is also one flag if an agreed trade would bring him to the herd, even a barred one. It's shown in matches, on a trade's page and on a bull's page, to that trade's two ranches alone.

Trades
- A bull can be in several proposals at once, but the same two bulls only in one.
- Propose asks first, naming both bulls. A proposal, an acceptance or a confirmation is stopped if the bulls' records or flags have changed since the rancher looked, and they're told why. A new test or the other ranch's confirmation isn't such a change.
- Accepting moves nothing, but takes both bulls off the exchange, and they stay off until they're offered again. Each ranch then confirms, in either order, while both bulls' papers are in order and neither is barred. The second confirmation moves both bulls, in that year.
- Until then either ranch can call it off, even one that has confirmed. Both see the reason, or which bull or ranch a trade fell through for. A changed record leaves the bulls of a proposal on offer.
- An expired proposal isn't revived by the clock if a bull's record has changed or he has failed a trich test meanwhile.
- A trade whose confirmation a dispute has canceled stays agreed, and can be confirmed again with the dispute still open. Until then its page tells both ranches which bull was disputed. Withdrawing the dispute or ruling on it doesn't bring the confirmation back.
- Otherwise a confirmation stands until the trade ends, even if papers lapse or a bar appears. Confirming again changes nothing.
- Messages can be sent while a proposal is open. Once a trade has been agreed they stay open, however it ends.
- A rancher is emailed when the other ranch proposes, accepts, declines, confirms or calls off, and at the first of a run of messages. No email quotes a message, a reason or a cause, and mail is given up after three days.
- A rancher is also emailed when their agreed trade falls through, even if they caused it, or their confirmation is canceled. Those emails are tried until the relay takes them.
- My herd shows which of the rancher's bulls are promised. The count beside Trades is the proposals to answer, and the agreed trades that they could confirm now and haven't.

Disputes and corrections
- A member can have one open dispute about each bull, and can withdraw it until it's ruled on. The Disputes screen shows the latest 20 rulings, and a bull's page shows all of his.
- A ruling needs a reason, settles just that dispute, and is shown under the secretary's name. A secretary may rule on their own dispute or their own ranch's bulls, and can correct a pedigree that nobody has disputed.
- A correction has to fit the other pedigrees, and no test or year of service can block it. It never undoes a trade that has been made, and a test that it leaves dated before his birth still counts.
- If a correction makes a bull younger than a herd's years allow, the earlier ones become his year of birth. When a later one makes him older, each moved year returns to what it was, or to his year of birth if that's later. His history says so both times. A first or last year stays if it has otherwise been changed since, or if the clock has been set back to before what it was.
