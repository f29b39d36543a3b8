# Time to Trade Bulls

A ranch has to replace a bull once his daughters join the breeding herd. This is an exchange where two ranches can swap such bulls, without either one meeting his own daughters or other close kin.

Ranchers record their bulls in a shared herd book, with each one's father and the years that he served. The app says when each is due to go, pairs an offered bull with every other on offer, and explains each pairing that it rules out. It flags a bull whose close kin is already promised to the herd that he would join. Ranchers propose a trade, talk it over in private and agree to it. The bulls change hands once each has passed the vet's tests for trich and breeding soundness, and both ranches have confirmed. The association's secretary rules on disputed pedigrees, and can strike out a test. A rancher who gets a bull from outside the exchange asks his keeper or the secretary before taking over his record. NOTES.md has the rules. REVIEWS.md has what a review found.

## Starting it
It's written in Stet. Its tests and `stet run --watch` need Node 22.15 or later.

    ADMIN_EMAIL=you@example.com ADMIN_PASSWORD=… stet run --watch    # serves http://127.0.0.1:8081
    stet test       # checks the code and runs its tests
    stet prove      # proves the claims
    stet accept     # records the stored types, after they change
    stet release    # writes a release of the server, with the page in it, to out/

Anyone can join, with a code that's mailed to them, which `stet run` prints instead. The two settings are optional, and add an admin, who can make someone the secretary under Your account → People. Any admin can demote or disable another.

## What's proved
All of this is about the server. It trusts Stet's store, its sign-in, its calendar and the server's clock, and says nothing of a call that panics. An admin counts as a secretary. These limits apply throughout:
- It goes by what members have recorded. Nothing shows that a test was really made, or that a ranch has listed all its sires. A sire who is left off the list, or taken off it, bars nobody.
- A bull who is recorded under two numbers counts as two bulls. His kin and his failed tests don't follow him to the second record.
- Close kin and trich bar trades on the exchange. They don't stop a ranch from taking in a bull from outside it.
- There's no limit on disputes, and each new one cancels a confirmation, so repeated disputes can hold up a trade.

Of the matches that a rancher is sent (src/matches.stet, src/fit.stet):
- No bull is suggested for a herd that he, his father, his son or a half brother has served.
- No match is clear if he, his father, his son or a half brother stands on that ranch, or is on record as having left it. Each of them who isn't among its sires is flagged, under his name and the right word. That each is counted just once is only tested.
- Each match pairs a bull that the rancher offers with one that another ranch offers. The rancher's bull is always the one that the page asked about, so there are none if they don't offer him. That the page keeps asking about the same bull, and proposes the pair that its question names, is only tested.
- For a bull that they offer, every bull that another ranch offers is either suggested or ruled out. A pairing is only ruled out for such kin, in one herd or the other.
- Each sire who bars a bull is named as the cause, and no other is. Each sire who is named as kin did serve that herd in the years given, and is what he's called: a father, an uncle or whatever it may be. The sentence that the page makes of that is only tested.
- Each unknown father is flagged, whether it's a bull's own or that of one of the herd's sires. So are a grandfather, grandson, uncle, nephew or cousin among the sires, a dispute about the bull or a sire, and a herd with no sires.
- The only other flags are for close kin who have stood on the ranch or are promised to it. A match is clear exactly when it has no bar and no flag.
- How the rancher's bull would suit a herd is sent once for that ranch. That the page shows it beside each of that ranch's bulls is only tested.

Of promised kin, in matches, on a trade's page and on a bull's page (src/arrivals.stet, src/fit.stet):
- No bull is sent to a rancher as clear for their herd while an agreed trade would bring his father, his son or a half brother there.
- A father, son or half brother is flagged as promised exactly when one of the reader's own agreed trades would bring him to the herd that the bull would join. So a third ranch isn't told, and can see its bull as clear for that herd.
- The flag has his name and the right word. It never bars a proposal, an acceptance or a confirmation that's sent from a screen that shows it.
- These parts are only tested: that each relative is counted just once, the sentence that the page shows, that a trade's page is about that trade's bulls, and that a trade's page and a bull's page are sent any findings at all.

The next four lists hold for every change that the server saves, including any kind that's added later (src/state.stet). They're also checked as each change is saved.

Of trades:
- No trade is proposed, agreed, confirmed or made that would put a bull in a herd that he, his father, his son or a half brother has served.
- None is proposed or agreed unless both bulls are on offer. Only his own ranch offers a bull.
- A trade is only agreed within 30 days of its proposal. That takes both bulls off the exchange, and moves neither.
- A trade is made just when both ranches have confirmed. Each confirms only for itself, while both bulls' papers are in order.
- A new dispute about either bull, or about a sire of either herd, leaves an agreed trade with no confirmation. So no bull moves on one that was given before that dispute. The email and the reason on the trade's page are only tested.
- Nothing else undoes a confirmation. **So the bulls can move on one that was given before any other new flag,** such as promised kin, a cousin who is added to the sires, or a new sire who was already in dispute. The ranch that confirmed isn't emailed about those, and can call the trade off until the other confirms.
- A trade moves both bulls together, and only if each is still on the ranch that offered him. It takes no sire out of any herd's history.
- A proposal's terms never change, and one that has ended is never reopened. One that has only expired can come back, if the server's clock is set back.
- A bull's live proposals all end as he leaves or is taken off the exchange, and his agreed trade ends as he leaves.
- His proposals and his agreed trade also end as he fails a trich test, or as his number, year of birth, father or breed changes. So no trade is made for a bull who has changed since it was proposed, unless he changed under an earlier release (see the last section). New capitals or spaces in a breed are no change, here or in whether a screen is up to date. How breeds are compared is only tested.
- A secretary can also end a rancher's agreed trades by disabling them. No trade falls through for any other cause, and the cause that's saved names the right bull.
- Only a trade's two ranches call it off, under their own names, or add messages to it.

Of moves and requests:
- A bull only passes straight from one ranch to another by a trade that one of them proposed, the other accepted and both confirmed.
- A bull who is on no ranch only gets a new keeper who has asked for him. His keeper or a secretary has to approve, and never the asker. A secretary can also record that any bull has left his ranch, so by those two steps they can move him without that ranch's consent.
- A ranch only makes and withdraws its own requests. Making one changes no other record (src/keeping.stet).
- Only his keeper or a secretary approves or refuses a request, under their own name, and never the asker. An approval puts him on the asker's ranch. A request that has ended is never changed.
- A bull's waiting requests all end as he comes to a ranch or is deleted.
- A bull who comes by a trade or is taken in is listed among that herd's sires, as in use. When one leaves, his service there is ended.
- Every ranch that a bull leaves stays on record, and no other does.

Of health tests:
- Only the ranch where a bull stands records a test, and never with a date in the future or before his year of birth. A test is never edited or deleted.
- Only a secretary who isn't his keeper strikes one out, under their own name, and that's never undone. Nobody strikes out one that they recorded.

Of the herd book:
- Only his keeper or the secretary changes a bull's record. Agreeing or making a trade, or taking him in, changes only where he is, whether he's on offer, and whether his earlier passes count.
- Only the secretary changes a bull's number, his year of birth or a father on record, or rules on a dispute.
- Each change to a pedigree, and each move, adds a line to the bull's history, which is never changed. What the line says is only tested.
- Every father and every sire is in the herd book, a father was born before his son, and no bull serves before the year of his birth. A new release also checks this of the rows that it starts on.
- No year of birth or of service is saved before it has come. The exception, for a clock that has been set back, is a last year that just repeats the first.
- A bull who has a history, a dispute, a proposal or a test is never deleted.
- Only a ranch itself takes a sire out of its herd's history. Nobody else changes his years there, except as he comes or goes, or as a correction changes his year of birth.
- When a correction moves a year of service, the year that the herd gave is remembered, until something other than a correction changes that year.

At all times, on a new server and on older data (src/trade_rules.stet, src/health_rules.stet):
- A bull with a failed trich test that stands is never on offer, or in an open proposal or an agreed trade.
- A bull is in one agreed trade at most, and while he is, he's on the ranch that promised him and isn't on offer.

Of health papers (src/papers.stet):
- They're found to be in order exactly when he has a trich pass at most 60 days old and a soundness pass at most 180 days old, he hasn't left a ranch since either was recorded, he has no failed soundness test dated on or after that pass, and he has no failed trich test. A test that's struck out counts for nothing. A pass from before a move counts again if his new ranch enters it again. The last day that's shown, the list of what's wrong, and that each screen is sent the right bull's papers are only tested.

That a fair trade does go through (src/trading.stet, src/handover.stet):
- A proposal is taken exactly when two ranches offer the bulls, neither would meet close kin, the rancher's screen is up to date, the two bulls have no live proposal already, and the ranch has made fewer than 20 in the last 24 hours. Counting those is only tested.
- An acceptance makes the trade agreed exactly when it's the other ranch's, the proposal is live, both bulls are still on offer, neither would meet close kin, the rancher's screen is up to date, and neither bull's history shows a change of pedigree since it was proposed. Reading the history is only tested, and only matters in older data. An acceptance changes no history or list of sires.
- A confirmation is taken exactly when it's from one of an agreed trade's ranches, both bulls are still there with their papers in order, neither would meet close kin, and the rancher's screen is up to date. The second ranch's makes the trade, and also needs a clock that isn't earlier than either bull's birth.
- That a fresh screen counts as up to date is only tested.

That the secretary can correct a pedigree (src/rulings.stet):
- A correction goes through exactly when it changes something, their screen is up to date, any dispute that it settles is open and about that bull, his number is no other bull's, and his year of birth has come, is after his father's and is before his sons'. No herd's records can block it, and it's saved as it was asked for. How numbers are compared is only tested.
- After a new year of birth, each of his years in every herd is the herd's own, or his year of birth if that's later. So a slip leaves no trace in them once it's put right. The exception is a year that hasn't come, by a clock that has been set back, which isn't restored.

That disabling a rancher leaves none of their trades agreed (src/people.stet).

That a proposal is private, and stays so once it's agreed or called off (src/privacy.stet):
- For anyone but its two ranches, a trade's own record makes no difference to any query's reply or refusal. That covers the queries that are listed there, which today is all that read the herds' data. It leaves out one case that the rules above keep from arising: a bull who has passed to a third ranch and has no history.
- What a trade does to its bulls isn't private. When it's agreed, both leave everyone's matches at the same moment, so others may guess at it. When it's made, each bull's history shows his move.
- Anyone else who tries to accept, decline, withdraw, confirm, call off or write about a proposal is refused just as if there were none.
- Only two exports can read messages, and each refuses anyone but the trade's two ranches.
- That no other mutation's reply gives a proposal or a message away is only tested. Nothing covers how long a reply takes.

## What's only checked as the server runs
No two bulls have the same number. The store's index refuses a second, and how numbers are compared is only tested. Another index refuses a ranch's second waiting request for one bull. A trade only falls through for a disabled rancher if their account really is disabled.

## What's only tested
Everything on the page, the wording of refusals, the order of matches, when a bull is due to go, who sees a request, which bulls are shown as promised, the count beside Trades, the email, when messages are open, accounts and roles, and that the other mutations take a valid call.
- src/exchange.tests takes random walks through the real server and a plain model of it, with offers, sales, requests, changed records, health tests, proposals, acceptances, confirmations, callings off, disputes, rulings and restarts. They have to agree on what goes through, on what each rancher sees, and on who is emailed that a trade has fallen through or needs confirming again.
- src/trading.tests races four calls for one bull in all 24 orders, and three acceptances in a few orders of the server's own tasks. It also has a change of breed racing the last confirmation, stale screens, crashes and a failing disk.
- src/proposing.tests changes the exchange under an open Matches screen, and changes each bull in several ways while Propose is asking.
- src/handover.tests takes agreed trades to each of their endings, and races a confirmation with the other ranch's, and with a calling off. src/papers.tests compares generated sets of tests with the rule, on both sides of each limit.
- src/setbacks.tests reads the email and the messages after an agreed trade falls through, including across a restart and with the mail relay down for four days. The email is queued by a step that runs in every change (src/notices.stet). It can arrive twice if the server stops just as the relay takes it. The same file follows disputes as they cancel confirmations, and races one with the last confirmation.
- src/arrivals.tests follows the flag for promised kin as trades are agreed, made and ended, and races the acceptances of two half brothers.
- src/breeds.tests respells a breed with generated capitals and spaces, and checks that no list, trade or open screen is affected.
- src/sires.tests takes random walks through corrections, edits and moves of one bull, and compares two herds' years with what each last said.
- src/requests.tests races two approvals and a keeper who takes his bull back, in all six orders.
- src/access.tests plays a scene with and without a secret, and compares what outsiders get from every read and write. The secrets are a proposal, an agreed trade, a confirmation that a dispute cancels, a message and an email address.
- src/routes.tests checks that no query's reply grows faster than another member's herd does, and test/large.mjs finds matches and tries the longest searches on the built server, with a herd of 1,500.

By hand, with 30 sires of unknown fathers in a rancher's herd and 1,000 bulls on offer, finding a bull's matches took 0.07 s. They're all sent at once, which came to 3 MB before compression. That grows in step with the bulls on offer: 16,000 took 1.1 s, and 32,000 were too many to send. Each is also compared with the rancher's own bulls who aren't sires, and 1,500 of those made the 0.07 s into 0.6 s. A list of 10,000 waiting requests took 0.04 s. A ranch's page takes time with the square of its herd, and 0.5 s for 1,000 bulls. Papers added nothing that could be measured to matches or a ranch's page, with four tests for each of 1,000 bulls. The page of a bull with 10,000 tests took 0.09 s. With 19 trades to confirm and 1,000 sires, the count beside Trades took 0.06 s. With 20 of the 1,000 bulls promised to the rancher, and all the rest their half brothers, matches took 0.09 s and came to 5.6 MB.

## Finding your way
- src/ is the server. Begin with records.stet for the data, state.stet for the rules, kinship.stet for who is kin, papers.stet for health papers, and access.stet for who may do what.
- site/ is the page, which starts in site/src/app.stet. It uses Stet's look, data table, combobox, dialogs, tabs, menus and toasts. It leaves extra/tree_view, since a bull's family is four short rows that are best seen at once, with nothing to fold or select.
- The .tests files are the tests. `stet test --scripts` also starts the built server, and opens its page in Chromium.
- package.stet limits what the server and the page can access.

## Putting it online
Stet's pages are experimental, and `stet doc KNOWN.pages` lists their known bugs.

For a hosting service, run `stet release --verify --target x86_64-linux-gnu` and then `stet deploy docker`, which adds a Dockerfile and out/backup. Ship everything in out/, and give it these settings. `stet doc DEPLOY BACKUPS` has the rest.
- HOST=0.0.0.0 serves other machines, and PORT is 8080 by default. HOSTS lists the names that people call it by, separated by commas, such as notes.example.com or a router's nas.lan or nas.fritz.box. The server refuses any other, apart from an address or a local name such as localhost.
- STET_BEHIND_PROXY=https says that a proxy in front of it handles TLS. With no proxy, as on a local network, set it to `none`. Passwords and cookies then travel unencrypted.
- DATA is the folder that it saves in, which has to be on a disk that lasts. After the first start, set DATA_THERE=1, so that it won't start empty if that disk is missing. Back it up with `out/backup --from FOLDER --to NEW_FOLDER`, and never with cp.
- ADMIN_EMAIL and ADMIN_PASSWORD add an admin. Use an address that's yours, since its mail can reset the password. If no admin can sign in, a new address adds another.
- SMTP is the mail relay's HOST:PORT, and SMTP_LOGIN is user:password@HOST if it needs a login. MAIL_FROM is the sender's address, and SITE_URL is where a mail's links lead. Without them the server starts, but nobody can join. To try a build on your own machine, SMTP=log prints the mail instead.

Data from earlier releases opens as it is. Its trades stay made, and its open proposals stay open and take the new steps. It has these gaps:
- A proposal that was already open doesn't notice a breed that was changed before the upgrade. If a pedigree was, it's still shown as open, but can't be accepted.
- Only where each bull stands at the upgrade is known, and not the ranches that he had left. One who had left and isn't among that ranch's sires flags no match there.
- Someone who had already taken over another's bull is still his keeper. The secretary can record that he has left, and then approve his old keeper's request.
- A test that a secretary both recorded and struck out before the upgrade stays struck out.
- A dispute that was raised before the upgrade cancels no confirmation, and no email is sent for a trade that had already fallen through.
- Years that a correction moved before the upgrade aren't moved back, since what they were wasn't saved. The ranch can mend them.

An earlier release won't start on data that uses anything new, such as a test, an agreed trade or a canceled confirmation, so take a backup first.

A release won't start on rows that break its invariants, such as a year of service before the bull's birth. Its log names the row, and a line that starts it anyway, so that the rancher can mend the years.
