# The Best Way Through

This is a web app for a steelband that's working up its carnival tune. The arranger divides the tune into sections and lists a few versions of each. At rehearsal, section leaders rate the versions, and the joins between them, on their phones. Two favourites can sound poor together, so the app finds the complete sequence with the highest total. It also shows which untried joins could beat it. If the arranger times the versions and sets the competition's limit, it only suggests what fits.

[SPEC.md](SPEC.md) is the brief, and [NOTES.md](NOTES.md) has the rules.

## Trying it
The app is written in Stet, and running or testing it needs Node 22.15 or later. Start the server from this folder:

    ADMIN_EMAIL=you@example.com ADMIN_PASSWORD=a-long-password stet run --watch

1. When it says to, open http://127.0.0.1:8081, and sign in with that address and password. You're the arranger.
2. Under **Band**, invite Ann, at ann@example.com, as a section leader. No mail is sent here. The terminal prints it, with a link that starts `http://127.0.0.1:8080/reset#`.
3. Under **Tunes**, add a tune called Savannah Grass. Add the sections Intro and Verse. Give Intro the versions Bells and Rumble, and give Verse the version Runs.
4. Open Ann's link in a private window, choose a password, and sign in as her.
5. As Ann, press **Rehearse**. Give Bells 5 stars, Rumble 4, and the join Bells → Runs 1. Then open Verse, and give Runs 5.
6. Open **Best way**. It's Bells and Runs, with a total of 11.0. The one join to try is Rumble → Runs, which "Wins with 2.1."
7. Press that join, give it 4 stars, and close the panel. The best way is now **Rumble and Runs, with 13.0** of a possible 15.0, although Bells is the favourite.

A leader can also rate the whole best way at once, with **Rate a run-through**. People can create their own accounts too, and then wait for an arranger to let them in under Band.

## Limits
A tune has up to 30 sections, and a section up to 6 versions. A tune's sections have different names, and so do a section's versions. A name of any of those has up to 60 characters, a description 2,000 and a remark 300. A length or a time limit runs from 0:01 to 15:00.

Each account may make 100 calls a second from all its devices together, with bursts of up to 500. A call over that is refused with 429, and saves nothing. Sign-ins are counted apart, at the same rate. So are the queries that keep open screens up to date, which wait and aren't refused. Calls that need no account, such as asking to join or for a new password, aren't counted against one.

Band marks an invitation that needs sending again, but there are two cases that it can't see. If the mail never arrived, the invitation isn't marked until its week is over. If it's from a release that didn't save when it was sent, it isn't marked for its age, or for a disabling and enabling under that release. Sending it again starts its week.

## What's proved
These two commands run the proofs and the tests. The scripts need Python 3 and Chromium.

    stet prove --thorough
    stet test --thorough --scripts

The proofs run from the saved rows to what the server answers. They trust Stet's store, and cover the calls that don't panic and aren't over an account's limit. Where a rule depends on what someone saw, its proof takes the page's word for that.

**The best way.** Each score is the average of that version's or join's own ratings, to a tenth. The best way takes one version of every section, in order, uses only rated joins, and fits any time limit. No other such sequence has a higher total, one is found whenever there is any, and a tie goes as NOTES.md says. Its total and length are right, both on its own screen and in the list of tunes. So are how close each version comes, the stronger way that runs over, and the reason when nothing fits.

**The joins to try.** Each is untried and is part of a sequence that fits. While there's a best way, each comes with the least score that would give a higher total, and the lowest scores come first. Every join that could win alone is listed, and so are the pairs and the longer way that NOTES.md describes. If there's a best way and nothing to try, then five stars for every untried join couldn't beat it. With no way through, in a tune of up to 30 sections, the joins are those of the fitting sequence with the fewest untried ones.

**Changes.** Only an arranger changes the music. Only a leader rates, in their own name, and a rating is accepted just when it's for the current take of a version, or of two in neighbouring sections. It replaces that leader's stars and changes no other rating, and a remark changes no stars. A description only changes by a rewrite. Rewriting or removing a version clears its ratings and its joins', and otherwise only a rating's own leader can delete it. Setting a length or a limit changes nothing else in the music, and a length is only saved for the take that the page names. A leader's run-through, of up to 59 versions and joins, is accepted just when each thing in it could be rated alone. It then rates all of those that the leader hadn't, says how many, and changes no other rating. A refused one rates nothing.

**People.** A decision about someone is refused unless their role, and whether they're disabled, are as the arranger saw them. Inviting an address that has an account never sets a role, and an open invitation can't be sent again in another role. It's only tested that Stet's accounts find the address however it's capitalised, and keep the role as they send a new link. Deciding, inviting and changing one's name leave the music and its ratings alone.

**Who sees what.** Someone who is waiting is listed no tunes, and gets one fixed refusal from the other 18 routes for the music, which src/secrecy.stet lists. In a tune's standings, an arranger gets every leader's stars and remarks, and anyone else gets only their own and the averages. One leader's remark makes no difference to the answer that another gets when they rate, remark or rate a run-through.

## What's only tested
A few rules are checked on every change, which saves nothing if it breaks one. Every version has a section, every rating has its versions, and no tune has a section twice. The proof that a join is accepted rests on that last one. Only an arranger sets someone else's name or sends an invitation, and no arranger's change leaves an invitation open whose saved sender is disabled or has another role.

Everything else rests on the tests alone.
- All of the page is only tested, with answers that were worked out by hand. The page itself works out when each version starts, the time to spare, what's still to time, the shortest way with a version, and what a run-through lists.
- Adding, moving, renaming and removing parts of a tune are tested, and so are the limits on their sizes. Random rehearsals compare the server with a plain model.
- Signing in, joining, mailed links, the ending and marking of invitations, and the limit on calls are tested. Random comings and goings compare the server with a second model.
- It's only tested that a visitor gets nothing, that only arrangers manage people or see email addresses, and that no other reply gives a remark away.
- It's only tested that a rewrite, a removal, a length or a limit from an old screen is refused, and that those and decisions are accepted from a fresh one.
- The order of tunes, of versions and of equally easy joins is only tested. So are the counts of joins, the name beside a rating, and that no join or pair is listed twice.
- Reading requests and typed times, people acting at once, lost replies, crashes and restarts are tested.
- test/largest_tune.py puts the largest tune through the built server, whose standings have to come within a fifth of a second.

## Finding your way
- src/state.stet has the saved data. Its parts are the rules, who may see what (access), and the changes themselves (writing, judging and clearing). The music's tables are private to it. They aren't `Private` rows, since the whole band shares them.
- src/ways.stet, src/prospects.stet and src/fitting.stet search on plain numbers, and src/standings.stet feeds them. Their work grows with the time limit, and not with the number of sequences.
- src/people.stet has what arrangers do to accounts, and src/invitations.stet has an invitation's life.
- Each claim is on the function that it's about. What the claims mean is spelled out beside them, or in src/saved_rows.stet, src/standings_specs.stet and src/prospects_specs.stet. The two files of lemmas have the proofs, and a few definitions that only those use.
- The page starts in site/src/app.stet. Its tests are in src/ with the others, since they run the real server, and what the tests share is in src/helpers/.

The page uses Stet's look, data table, sortable list, tabs, menus, dialogs and toasts. The map and the stars are drawn by hand, since there's no part for either. A run-through's form isn't a data table, because it has to stay in playing order. The links between a tune's screens aren't the tabs widget, because each screen has its own address.

## Putting it online
Stet's pages are experimental.

For a hosting service, run `stet release --verify --target x86_64-linux-gnu` and then `stet deploy docker`, which adds a Dockerfile and out/backup. Ship everything in out/, and give it these settings. `stet doc DEPLOY BACKUPS` has the rest.
- HOST=0.0.0.0 serves other machines, and PORT is 8080 by default. HOSTS lists the names that people call it by, separated by commas, such as notes.example.com or a router's nas.lan or nas.fritz.box. The server refuses any other, apart from an address or a local name such as localhost.
- STET_BEHIND_PROXY=https says that a proxy in front of it handles TLS. With no proxy, as on a local network, set it to `none`. Passwords and cookies then travel unencrypted.
- DATA is the folder that it saves in, which has to be on a disk that lasts. After the first start, set DATA_THERE=1, so that it won't start empty if that disk is missing. Back it up with `out/backup --from FOLDER --to NEW_FOLDER`, and never with cp.
- ADMIN_EMAIL and ADMIN_PASSWORD add an arranger, without whom nobody can be let in. Use an address that's yours, since its mail can reset the password. If no arranger can sign in, a new address adds another.
- SMTP is the mail relay's HOST:PORT, and SMTP_LOGIN is user:password@HOST if it needs a login. MAIL_FROM is the sender's address, and SITE_URL is where a mail's links lead.

After you move or restore the data folder, check the server's log and Band. A file that's cut short can start the server on older data, with only a line in the log. Someone who had been disabled or demoted could then have their old role again.
