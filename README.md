# Time to Trade Bulls

A ranch has to replace a bull once his daughters join the breeding herd. This is an exchange where two ranches can swap such bulls, without either one meeting his own daughters or other close kin.

Ranchers record their bulls in a shared herd book, with each one's father and the years that he served. The exchange pairs an offered bull with every other on offer. It rules out a pairing if either bull, his father, his son or a half brother has served the other herd, and says why. Lesser doubts, such as an unknown father, are flagged. Two ranchers agree to a trade in private, and the bulls change hands once both have passed the vet's tests and both ranches have confirmed. The association's secretary rules on disputed pedigrees.

## Running it
You need Stet, and Node 22.15 or later. Run this in the project's folder, and open http://127.0.0.1:8081.

    ADMIN_EMAIL=you@example.com ADMIN_PASSWORD=try-the-exchange stet run --watch

The server saves its records in data/, and prints its mail in the terminal instead of sending it. The two settings are optional. They add an admin, who can make someone the secretary under Your account → People.

### A first trade
Start with an empty server. Open the page in an ordinary window for Ann, and in a private one for Bo. Take steps 1 to 3 as each of them.

| | Email | Ranch | Bull and number | His father and number |
|-|-|-|-|-|
| Ann | ann@example.com | Bar K | Boone, 101 | Atlas, 100 |
| Bo | bo@example.com | Lazy B | Cash, 201 | Zeus, 200 |

1. Press **Create an account**, enter the email, the name and the password `try-the-exchange`, and press **Join**. Copy the code from the terminal, and press **Join** again.
2. Enter the ranch's name and the town Ely, and press **Set up my ranch**.
3. Press **Record a bull**. He's an Angus who was born in 2022, and first served in 2024. For his father choose **Not in it yet**, and enter an Angus who was born in 2014. Press **Record him**, and then **Offer for trade**.
4. As Ann, open **Matches**, which lists Cash with "No kin on record". Press **Propose**, and then **Send the proposal**.
5. As Bo, open **Trades** and choose Cash for Boone. Press **Accept**, and then **Agree to the trade**.
6. As each of them, open the bull's page from **My herd**, and use **Record a test** twice. Save a pass for Trich and one for Breeding soundness, each with yesterday's date and the vet Dr. Lee.
7. As each of them, open the trade under **Trades**. Press **Confirm the handover**, and then **Confirm**.

The page now says "This trade has been made, and both bulls have changed hands." Ann's herd has Cash, and Bo's has Boone.

## Limits
The exchange only knows what its members tell it.
- Anyone with an email address can join, and nobody checks that a member is the ranch that they claim to be.
- Nothing shows that a health test was really made, or that a ranch has listed all its sires. A sire who is left off the list, or taken off it, bars nobody. A pass from before a move counts again if the new ranch enters it again.
- Mothers aren't recorded, so all kin are on the father's side. Kin further than a grandfather or a cousin isn't flagged.
- Numbers are compared by their letters and digits alone, so 4-21 and 42-1 are one number.
- A bull who is recorded under two numbers counts as two bulls, and records are never merged. His kin and his failed tests don't follow him to the second record.
- Close kin and trich bar trades on the exchange. They don't stop a ranch from taking in a bull from outside it.

A trade has these limits.
- A ranch can make 20 proposals in 24 hours. A proposal expires after 30 days, though setting the server's clock back can revive it. An agreed trade never expires.
- A trich pass is good for 60 days and a soundness pass for 180, or until the bull leaves his ranch.
- Disputes have no limit, and each new one about either bull or a sire of either herd cancels a confirmation. So repeated disputes can hold up a trade.
- No other new flag cancels a confirmation, and the ranch that confirmed isn't emailed about one. It can call the trade off until the other confirms.
- A third ranch isn't told that its bull's kin is promised to a herd, so it can see him as clear there, and be barred later.
- Other members may guess at an agreed trade, since both bulls leave the exchange at the same moment.
- An email can arrive twice, if the server stops just as it's sent.

Secretaries and admins have to be trusted.
- Disabling a member takes their bulls off the exchange and ends their trades. Enabling them doesn't restore those.
- A secretary can move a bull without his ranch's consent, by recording that he has left and approving another ranch's request for him.
- An admin counts as a secretary, and can demote or disable any other admin.

There's no quota on what a member saves, so one who adds thousands of bulls can slow the exchange for everyone. For a herd with 30 sires of unknown fathers, matches took 0.07 s with 1,000 bulls on offer and 1.1 s with 16,000, and 32,000 were too many to send. With 200 such sires, 5,000 were too many. A ranch's page takes time with the square of its herd, and took 0.5 s for 1,000 bulls.

## What's proved and what's tested
`stet prove` proves the following of the server. It trusts Stet's store, sign-in and calendar and the server's clock, and says nothing of a call that panics.
- **Kin.** No bull is suggested for a herd that he, his father, his son or a half brother has served, and no such trade is proposed, agreed, confirmed or made. For a bull that a rancher offers, every bull that another ranch offers is either suggested or ruled out, with the true cause. A match is flagged for an unknown father, a dispute, a sire who is a grandfather, grandson, uncle, nephew or cousin, and close kin who have stood on the ranch or are promised to it by the reader's own trades.
- **Trades.** A trade moves both bulls together, and only if each is still on the ranch that offered him. One ranch has to have proposed it, the other accepted it, and both confirmed it while both bulls' papers were in order. A new dispute about either bull or a sire of either herd cancels those confirmations. A bull is in one agreed trade at most, and is never on offer while a failed trich test stands.
- **Records.** Only a secretary changes a bull's number, his year of birth or a father on record, and each such change adds to his history. No line of history or health test is ever edited or deleted, though a secretary can strike a test out. A bull only gets a new keeper by a trade, or by a request that someone else approves. These are among the rules in src/*_rules.stet, which are also checked as each change is saved.
- **Fair calls go through.** A proposal, an acceptance, a confirmation or a correction is taken exactly when it meets the rules. The parts that count a day's proposals, compare numbers and breeds, and read older data are only tested, and so is that a fresh screen counts as up to date.
- **Privacy.** Another two ranches' trade makes no difference to the reply to any query in src/privacy.stet, apart from what it does to its bulls. That leaves out one case that the rules prevent, of a bull who has changed hands and has no history. Only a trade's two ranches can answer it, confirm it, call it off, or read and write its messages. That other mutations give nothing away is only tested, and nothing covers how long a reply takes.

Three rules are only checked as the server runs: no two bulls share a number, a ranch has one waiting request for a bull, and a rancher whose disabling ends a trade really is disabled.

Everything else is only tested. That includes the whole page, all wording and email, the order of matches, when a bull is due to go, the dates and faults that are shown with his papers, who sees a request, when messages are open, and accounts and roles. `stet test` plays scenes on the real page and server, including the example above, races and crashes, and compares random walks with a plain model. `stet test --scripts` also tries the built server with a herd of 1,500.

## Finding your way
The server is in src/, and the page is in site/. NOTES.md has the rules, and AGENTS.md says how to work on the code. The page uses Stet's look, data table, combobox, dialogs, tabs, menus and toasts. It leaves extra/tree_view, since a bull's family is four short rows that are best seen at once.

## Putting it online
Stet's pages are experimental, and `stet doc KNOWN.pages` lists their known bugs.

For a hosting service, run `stet release --verify --target x86_64-linux-gnu` and then `stet deploy docker`, which adds a Dockerfile and out/backup. Ship everything in out/, and give it these settings. `stet doc DEPLOY BACKUPS` has the rest.
- HOST=0.0.0.0 serves other machines, and PORT is 8080 by default. HOSTS lists the names that people call it by, separated by commas, such as notes.example.com or a router's nas.lan or nas.fritz.box. The server refuses any other, apart from an address or a local name such as localhost.
- STET_BEHIND_PROXY=https says that a proxy in front of it handles TLS. With no proxy, as on a local network, set it to `none`. Passwords and cookies then travel unencrypted.
- DATA is the folder that it saves in, which has to be on a disk that lasts. After the first start, set DATA_THERE=1, so that it won't start empty if that disk is missing. Back it up with `out/backup --from FOLDER --to NEW_FOLDER`, and never with cp.
- ADMIN_EMAIL and ADMIN_PASSWORD add an admin. Use an address that's yours, since its mail can reset the password. If no admin can sign in, a new address adds another.
- SMTP is the mail relay's HOST:PORT, and SMTP_LOGIN is user:password@HOST if it needs a login. MAIL_FROM is the sender's address, and SITE_URL is where a mail's links lead. Without them the server starts, but nobody can join. To try a build on your own machine, SMTP=log prints the mail instead.

## Upgrading
Data from earlier releases opens as it is. Its trades stay made, and its open proposals stay open and take the new steps. It has these gaps:
- A proposal that was already open doesn't notice a breed that was changed before the upgrade. If a pedigree was, it's still shown as open, but can't be accepted.
- Only where each bull stands at the upgrade is known, and not the ranches that he had left. One who had left and isn't among that ranch's sires flags no match there.
- Someone who had already taken over another's bull is still his keeper. The secretary can record that he has left, and then approve his old keeper's request.
- A test that a secretary both recorded and struck out before the upgrade stays struck out.
- A dispute that was raised before the upgrade cancels no confirmation, and no email is sent for a trade that had already fallen through.
- Years that a correction moved before the upgrade aren't moved back, since what they were wasn't saved. The ranch can mend them.

An earlier release won't start on data that uses anything new, such as a test, an agreed trade or a canceled confirmation, so take a backup first.

A release won't start on rows that break its invariants, such as a year of service before the bull's birth. Its log names the row, and a line that starts it anyway, so that the rancher can mend the years.
