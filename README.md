# Time to Trade Bulls

A ranch has to replace a bull once his daughters join the breeding herd. This is an exchange where two ranches can swap such bulls, without either one meeting his own daughters or other close kin.

Ranchers record their bulls in a shared herd book, with each one's father and the years that he served. The app says when each is due to go, pairs an offered bull with every other on offer, and explains each pairing that it rules out. Ranchers propose a trade, talk it over in private and accept it, and the association's secretary rules on disputed pedigrees. NOTES.md has the rules, and the questions that are still open.

## Starting it
It's written in Stet. Its tests and `stet run --watch` need Node 22.15 or later.

    ADMIN_EMAIL=you@example.com ADMIN_PASSWORD=… stet run --watch    # serves http://127.0.0.1:8081
    stet test       # checks the code and runs its tests
    stet prove      # proves the claims
    stet accept     # records the stored types, after they change
    stet release    # writes a release of the server, with the page in it, to out/

Anyone can join, with a code that's mailed to them, which `stet run` prints instead. The two settings are optional, and add an admin, who can make someone the secretary under Your account → People. Any admin can demote or disable another.

## What's proved
All of this is about the server, and goes by what members have recorded. It trusts Stet's store.

Of the matches that a rancher is sent (src/matches.stet):
- No bull is suggested for a herd that he, his father, his son or a half brother has served.
- Once they offer a bull, every bull that another ranch offers is either suggested or ruled out. A pairing is only ruled out for such kin, in one herd or the other, and then each of those sires is named.
- Each unknown father is flagged, whether it's a bull's own or that of one of the herd's sires.

Of every mutation, including any that's added later (src/state.stet):
- No trade is proposed or made that would put a bull among such kin.
- A trade moves both bulls together, before it expires, and only if each is still on the ranch that offered him.
- A bull who is on one ranch only passes to another by a trade that one of them proposed and the other accepted. But his keeper or the secretary can record that he has left, and any rancher can then take him in.
- A proposal's terms never change, and one that has ended is never reopened.
- Only his keeper or the secretary changes a bull's record, apart from a trade or taking in a bull who is on no ranch.
- Only the secretary changes a bull's number, his year of birth or a father on record, or rules on a dispute.
- Only a ranch itself takes a sire out of its herd's history.
- Only a trade's two ranches add messages to it. The one function that can read those is also proved to refuse anyone else. That each query passes it the real caller is only tested.

These say what can't happen. That a fair proposal or acceptance does go through is only tested.

## What's checked on every change, and tested
- Every father and every sire is in the herd book, and a father was born before his son.
- No two bulls have the same number.
- Each change to a pedigree is in the bull's history, which is never changed.

## What's only tested
Everything on the page, the word that's given for each relative, the flags for distant kin and disputes, the order of matches, when a bull is due to go, that a proposal lasts 30 days, the email, and that nobody else can see a proposal. The tests include ranches racing for one bull, stale screens, lost replies, crashes and a failing disk.

By hand, with 3,800 bulls, 600 of them on offer and 30 sires to a herd, finding a bull's matches took 0.13 s and the server used 35 MB. All of a bull's matches are sent at once, which came to 600 KB before compression.

## Finding your way
- src/ is the server. Begin with records.stet for the data, state.stet for the rules, kinship.stet for who is kin, and access.stet for who may do what.
- site/ is the page, which starts in site/src/app.stet. It uses Stet's look, data table, combobox, dialogs, tabs, menus and toasts. It leaves extra/tree_view, since a bull's family is four short rows that are best seen at once, with nothing to fold or select.
- The .tests files are the tests. `stet test --scripts` also starts the built server, and opens its page in Chromium.
- package.stet limits what the server and the page can access.

## Putting it online
Stet's pages are experimental, and `stet doc KNOWN.pages` lists their known bugs.

For a hosting service, run `stet release --verify --target x86_64-linux-gnu` and then `stet deploy docker`, which adds a Dockerfile and out/backup. Ship everything in out/, and give it these settings. `stet doc DEPLOY BACKUPS` has the rest.
- HOST=0.0.0.0 serves other machines, and PORT is 8080 by default. HOSTS lists the names that people call it by, separated by commas, such as notes.example.com or a router's nas.lan or nas.fritz.box. The server refuses any other, apart from an address or a local name such as localhost.
- STET_BEHIND_PROXY=https says that a proxy in front of it handles TLS. With no proxy, as on a local network, set it to `none`. Passwords and cookies then travel unencrypted.
- DATA is the folder that it saves in, which has to be on a disk that lasts. After the first start, set DATA_THERE=1, so that it won't start empty if that disk is missing. Back it up with `out/backup --from FOLDER --to NEW_FOLDER`, and never with cp.
- ADMIN_EMAIL and ADMIN_PASSWORD add an admin. Use an address that's yours, since its mail can reset the password. If no admin can sign in, a new address adds another.
- SMTP is the mail relay's HOST:PORT, and SMTP_LOGIN is user:password@HOST if it needs a login. MAIL_FROM is the sender's address, and SITE_URL is where a mail's links lead. Without them the server starts, but nobody can join. To try a build on your own machine, SMTP=log prints the mail instead.
