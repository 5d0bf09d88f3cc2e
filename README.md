# The Best Way Through

A web app for a steelband that's working up its carnival tune. The arranger divides the piece into sections and lists a few versions of each. At rehearsal, section leaders rate the versions and the joins between them on their phones, one by one or a whole run-through of the best way at once. Everyone sees the complete sequence with the highest total, a map of the other ways through, and which untried joins could beat it. Under Arrange, the arranger can time each version and give the tune the competition's limit. Then only what fits is suggested, and a stronger way that runs over is shown apart.

[NOTES.md](NOTES.md) has the rules, and the choices that were made where the brief is silent.

## Starting it
It's written in Stet. Its tests and `stet run` need Node 22.15 or later.

    ADMIN_EMAIL=you@example.com ADMIN_PASSWORD=a-long-password stet run --watch

Open http://127.0.0.1:8081 and sign in with those, as the arranger. Others create an account and wait for you to let them in, or you invite them, both under Band. `stet run` prints the mail that it would send. With no settings the server starts too, but there's no arranger to let anyone in. Any arranger can demote or disable any other.

Band marks an invitation that needs sending again, a week after it was last sent or once the person has been disabled and enabled. There are two limits, in which it still just says "invited":
- An invitation from a release that didn't save when it was sent isn't marked for its age, or for a disabling and enabling under that release. Sending it again starts its week.
- One whose mail never arrived isn't marked until its week is over.

Each account may make 100 calls a second from all its devices together, with bursts of up to 500. Its sign-ins are counted apart, at the same rate, and so are the queries that keep its open screens up to date, which wait and aren't refused.

    stet prove --thorough
    stet test --thorough --scripts    # the scripts need Python 3 and Chromium

## What's proved
The proofs run from the saved rows to what the server answers. They trust Stet's store, and cover the calls that don't panic and aren't over an account's limit. Signing in, reading a request, sending the answer and all of the page are only tested. So where a rule depends on what someone saw or heard, its proof takes the page's word for that.

### The best way, and what to try
A sequence *fits* if its versions are all timed and their saved lengths add up to no more than the tune's saved limit. With no limit, every sequence fits. Its *total* adds up the scores of its versions and joins as they're shown, rounded to a tenth, and an unrated version adds nothing. To *beat* the best way is to have a higher total. So a join that could only tie isn't listed to try, though the rule for ties might then put it in the best way.

| Rule | Where |
|-|-|
| A tune's standings show its saved sections, versions, lengths and limit. Each version and join has the average of its own saved ratings and of no others, to the nearest tenth, and has no score if it has no rating | src/standings.stet, share/scores.stet |
| The best way takes one version of every section, in order, it fits, and some leader has rated each of its joins. Its total and its whole length are right, no such sequence beats it, and it's found whenever there is one | src/standings.stet, src/ways.stet |
| A tie goes to the version that's listed first, working back from the last section, whatever the lengths. That versions are listed in the order in which they were added is only tested | src/ways.stet |
| Anyone in the band is listed every tune, each with that same best way, total, whole length and limit. The list's order and its counts of joins are only tested | src/tunes.stet |
| Each join to try is untried, and is part of a sequence that fits. The score that it needs is the least that would beat the best way. Joins that are listed together each need that score | src/standings.stet, src/prospects.stet |
| Every join that could beat the best way by itself is listed. So is a version's best pair of untried joins, one in and one out, if that pair could and none of the version's joins is listed by itself. If that lists nothing, but a way with other untried joins could beat it, the one that needs the lowest score is listed | The same |
| The joins that need the lowest scores come first. The order among equal ones, and that no join or pair is listed twice, here or with no way through, are only tested | The same |
| If there's a best way and no join to try, then no sequence that fits would beat it even with five stars for all its untried joins. That takes the versions' scores as they stand | The same |
| With no way through, the joins to try are those of the sequence that fits with the fewest untried ones, and among those the highest total. If none fits, there are none. That's for a tune of up to 30 sections, and that it can't have more is only tested | The same |
| How close a version comes is the highest total of the complete ways that fit and take it. It's marked as kept out by time just when some complete way takes it, and none that fits | The same |
| The strongest sequence of timed versions and rated joins is given, with its total, its length and how far over it runs, just when it's over the limit and there's no best way with as high a total | src/standings.stet, src/fitting.stet |
| With a limit and no empty section, the band is told that nothing fits just when no sequence does, even with untried joins. They're given the sections that have no timed version, or else the shortest possible length and how far over it is | The same |

### Changes
| Rule | Where |
|-|-|
| Only an arranger can change the music, its lengths or its limits. Only a leader can rate, and only in their own name | src/rules.stet |
| A version's description can only change by a rewrite. A version that's rewritten or removed keeps no rating, and nor do its joins | src/rules.stet |
| A rating is only deleted by its own leader, or with a version that's rewritten or removed. But a join's ratings are hidden, and don't count, while its sections aren't neighbours | src/rules.stet |
| A join can only be rated if its versions are in neighbouring sections of one tune, in that order | src/rules.stet |
| An accepted rewrite starts a new take, even if the description is the same, with the length that was given or with none. It clears the ratings of that version and its joins, and changes no other rating or version. That a rewrite is refused from a screen that's out of date, and accepted from one that isn't, is only tested | src/arranging.stet, src/writing.stet |
| An accepted change of a length or a limit changes nothing else in the music: no rating, no take and no other length or limit. A length is only saved for the take that the page names. That either is refused if the page showed an older value, and accepted otherwise, is only tested | src/arranging.stet |
| A rating is accepted exactly when it's a leader's, for the current take of a version or of two in neighbouring sections. It replaces that leader's stars, keeps their remark, and changes no other rating | src/ratings.stet, src/judging.stet |
| Saving a remark changes nobody's stars, and no other rating | The same |
| A run-through never changes a rating that's already there, whoever gave it. If it's accepted, the chosen stars go to just those versions and joins that the page sent and the leader hadn't rated, with no remark, and the answer is how many that was. If it's refused, nothing is rated. That the page sends just what its form lists, and that a crash saves all or none, are only tested | The same |
| A run-through is accepted exactly when it's a leader's, and each thing in it could be rated by itself, whether or not it's still the best way. A list of more than 59, which no tune's way has, is refused as the request is read | The same |

That a join between neighbours is accepted rests on no tune having a section twice. That's checked on every change, and on the saved rows when a new release starts.

### Accounts
| Rule | Where |
|-|-|
| Letting in, turning away, giving a role, disabling, enabling and withdrawing an invitation are refused unless the person's role, and whether they're disabled, are still what the arranger's page showed. That they're accepted otherwise is only tested. | src/people.stet |
| Inviting an address that already has an account never sets a role, and if that's an open invitation, it's refused unless it names the role that the invitation now offers. That Stet's accounts find the address however it's capitalised, and keep the role as they send a new link, is only tested. So is that the same role is accepted | src/invitations.stet |
| None of those changes a tune, a version or a rating, and nor does changing one's name. Joining and setting a password aren't covered by that proof | src/people.stet, src/account.stet |

### Who sees what
| Rule | Where |
|-|-|
| Someone who is waiting is listed no tunes. Each of the other 18 routes that read or change the music gives them one fixed refusal, whatever is saved, for any arguments that fit their types. A route that's added later isn't proved until it's listed there, though the access tests find it by themselves | src/tunes.stet, src/secrecy.stet |
| Anyone in the band gets the standings of any tune. In those, an arranger gets each leader's stars and remarks, and anyone else gets only their own. Everyone gets the averages, which can give a leader's stars away. That the right name is beside a rating is only tested | src/standings.stet, src/access.stet |
| One leader's remark makes no difference to the answer or the refusal that another gets when they rate, remark or rate a run-through. That no other reply gives a remark away is only tested | src/secrecy.stet |

A leader can't have two ratings of one thing, since the leader is part of the rating's key. The tables of tunes, versions and ratings are private to one module, and a query needs a `Member` to read them, which someone who is waiting can't get. They aren't `Private` rows, since the whole band shares them.

## What's checked at run time
These are checked on every change, which saves nothing if it breaks one. They're tested, and not proved.
- Every version has a section, and every rating its versions.
- Only an arranger sets someone else's name.
- Only an arranger is saved as an invitation's sender, and by their own change. No change by an arranger leaves an invitation open whose saved sender is disabled or has another role.

## What's only tested
- That adding, moving and removing sections and versions saves what was asked for. Random rehearsals compare the server with a plain model after every step.
- Renaming, the limits on sizes, and that names differ.
- Reading and showing a time such as 4:05, and that saved lengths and limits outlast a restart.
- Accounts: joining, invitations and withdrawing them, roles, and who sees an email address. Random comings and goings compare the server with a plain model, including which links work.
- That the arranger is told whose invitations ended, and that one with no saved sender lasts.
- Which invitations are marked as needing to be sent again. After random events, the mark is compared with whether the link really works.
- That Band shows the longest addresses whole, from 320 to 1,440 pixels wide, in Chromium.
- That Escape or a stray tap never loses a run-through that could be saved, or a version's typed description, without asking.
- The limit on calls.
- That a visitor gets nothing, and that each role is refused the routes that aren't for it.
- That the page stops a tap just after a rewrite. NOTES.md says when it doesn't, and then the tap rates the new take.
- Who has the button for a run-through, what its form lists, that it keeps to the way that it was opened on, and that it says when that's no longer the best.
- Screens that are out of date, people acting at once, lost replies, crashes and restarts.
- All of the page. Its tests read back the totals, lists and the map's lines, and compare them with answers that were worked out by hand. The page itself works out when each version starts, the time to spare, what's still to time, and the shortest way with a version.
- The largest tune allowed, which test/largest_tune.py puts through the built server. With a limit of 15:00 its standings have to come within a fifth of a second, and the slowest that was found took about 55 ms. It also saves a run-through of all 30 sections.

## Finding your way
- src/state.stet has the saved data. Its parts are the rules, who may see what (access), and the changes themselves (writing, judging and clearing).
- src/ways.stet, src/prospects.stet and src/fitting.stet work on plain numbers, and src/standings.stet feeds them. The search keeps the best total up to each version for each second of the limit, so its work grows with the limit and not with the number of sequences.
- What the claims mean is spelled out in src/saved_rows.stet, src/standings_specs.stet, src/prospects_specs.stet and the top of src/ways.stet. src/ways_lemmas.stet and src/prospects_lemmas.stet have only proofs.
- site/ is the page, which starts in site/src/app.stet. Its tests are in src/, since they run the real server.

The page uses Stet's look, data table, sortable list, tabs, menus, dialogs and toasts. The map and the stars are drawn by hand, since there's no part for either. A run-through's form isn't a data table, because it's a list that has to stay in playing order. The links between a tune's screens aren't the tabs widget, because each screen has its own address.

## Putting it online
Stet's pages are experimental.

For a hosting service, run `stet release --verify --target x86_64-linux-gnu` and then `stet deploy docker`, which adds a Dockerfile and out/backup. Ship everything in out/, and give it these settings. `stet doc DEPLOY BACKUPS` has the rest.
- HOST=0.0.0.0 serves other machines, and PORT is 8080 by default. HOSTS lists the names that people call it by, separated by commas, such as notes.example.com or a router's nas.lan or nas.fritz.box. The server refuses any other, apart from an address or a local name such as localhost.
- STET_BEHIND_PROXY=https says that a proxy in front of it handles TLS. With no proxy, as on a local network, set it to `none`. Passwords and cookies then travel unencrypted.
- DATA is the folder that it saves in, which has to be on a disk that lasts. After the first start, set DATA_THERE=1, so that it won't start empty if that disk is missing. Back it up with `out/backup --from FOLDER --to NEW_FOLDER`, and never with cp.
- ADMIN_EMAIL and ADMIN_PASSWORD add an arranger. Use an address that's yours, since its mail can reset the password. If no arranger can sign in, a new address adds another.
- SMTP is the mail relay's HOST:PORT, and SMTP_LOGIN is user:password@HOST if it needs a login. MAIL_FROM is the sender's address, and SITE_URL is where a mail's links lead.
