# The Best Way Through

A web app for a steelband that's working up its carnival tune. The arranger divides the piece into sections and lists a few versions of each. At rehearsal, section leaders rate the versions and the joins between them on their phones. Everyone sees the complete sequence with the highest total, a map of the other ways through, and which untried joins could beat it.

[NOTES.md](NOTES.md) has the rules, and the choices that were made where the brief is silent.

## Starting it
It's written in Stet. Its tests and `stet run` need Node 22.15 or later.

    ADMIN_EMAIL=you@example.com ADMIN_PASSWORD=a-long-password stet run --watch

Open http://127.0.0.1:8081 and sign in with those, as the arranger. Others create an account and wait for you to let them in, or you invite them, both under Band. `stet run` prints the mail that it would send. With no settings the server starts too, but there's no arranger to let anyone in. Any arranger can demote or disable any other.

    stet prove --thorough
    stet test --thorough --scripts    # the scripts need Python 3 and Chromium

## What's proved
These take Stet's store at its word.

| Rule | Where |
|-|-|
| Given the scores, the best way takes one version of every section, in order, and no join that lacks a score. Its total is right, no such sequence beats it, and it's found whenever there is one. Gathering the scores from the ratings is only tested | src/ways.stet |
| The average of some ratings is right to the nearest tenth, and is missing only if there are none | share/scores.stet |
| No mutation lets anyone but an arranger change the music, or anyone but a leader rate, or a leader rate in another's name | src/rules.stet |
| No mutation changes a version's description without rewriting it, or leaves a rewritten or removed version with a rating of its own or of a join | src/rules.stet |
| No mutation takes a rating away, except for its own leader or with a version that's rewritten or removed | src/rules.stet |
| No mutation saves a rating of a join unless its versions are in neighbouring sections, in that order | src/rules.stet |
| A rating is accepted only from a leader, and only for the current take of each version. It replaces that leader's last, and changes no other rating. That a join between neighbours is never refused is only tested | src/judging.stet |
| The function that hands out ratings in full gives anyone but an arranger only their own. That no query shows a remark some other way is only tested | src/access.stet |

A leader can't have two ratings of one thing, since the leader is part of the rating's key. The tables of tunes, versions and ratings are private to one module, and a query needs a `Member` to read them, which someone who is waiting can't get. They aren't `Private` rows, since the whole band shares them.

## What's only tested
- The joins to try, and how close each version comes. These are compared with trying every sequence of small random tunes.
- That outsiders learn nothing of the music, and that each role is refused the routes that aren't for it.
- That every version has a section, and every rating its versions. That's also checked on every change.
- Screens that are out of date, people acting at once, lost replies, crashes and restarts.
- All of the page. Its tests read back the totals, lists and the map's lines, and compare them with answers that were worked out by hand.
- The largest tune allowed, which test/largest_tune.py puts through the built server.

## Finding your way
- src/state.stet has the saved data. Its parts are the rules, who may see what (access), and the changes themselves (writing, judging and clearing).
- src/ways.stet and src/prospects.stet work on plain numbers, and src/standings.stet feeds them.
- site/ is the page, which starts in site/src/app.stet. Its tests are in src/, since they run the real server.

The page uses Stet's look, data table, sortable list, tabs, menus, dialogs and toasts. The map and the stars are drawn by hand, since there's no part for either. The links between a tune's screens aren't the tabs widget, because each screen has its own address.

## Putting it online
Stet's pages are experimental.

For a hosting service, run `stet release --verify --target x86_64-linux-gnu` and then `stet deploy docker`, which adds a Dockerfile and out/backup. Ship everything in out/, and give it these settings. `stet doc DEPLOY BACKUPS` has the rest.
- HOST=0.0.0.0 serves other machines, and PORT is 8080 by default. HOSTS lists the names that people call it by, separated by commas, such as notes.example.com or a router's nas.lan or nas.fritz.box. The server refuses any other, apart from an address or a local name such as localhost.
- STET_BEHIND_PROXY=https says that a proxy in front of it handles TLS. With no proxy, as on a local network, set it to `none`. Passwords and cookies then travel unencrypted.
- DATA is the folder that it saves in, which has to be on a disk that lasts. After the first start, set DATA_THERE=1, so that it won't start empty if that disk is missing. Back it up with `out/backup --from FOLDER --to NEW_FOLDER`, and never with cp.
- ADMIN_EMAIL and ADMIN_PASSWORD add an arranger. Use an address that's yours, since its mail can reset the password. If no arranger can sign in, a new address adds another.
- SMTP is the mail relay's HOST:PORT, and SMTP_LOGIN is user:password@HOST if it needs a login. MAIL_FROM is the sender's address, and SITE_URL is where a mail's links lead.
