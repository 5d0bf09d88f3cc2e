# Notes

## Open questions
None.

## Rules that always hold

### Who may see and do what
One server is one band.

| Person | Sees | Does |
|-|-|-|
| A visitor | Nothing | Signs in, or asks to join |
| Someone who is waiting | Their own name, and nothing of the music | Changes their name and password |
| A player | Every tune, its scores, lengths and limit, its best way and its joins to try | The same |
| A section leader | The same, and their own ratings and remarks | Rates versions and joins, one by one or as a run-through |
| An arranger | The same, everyone's ratings and remarks, and the band's email addresses | Writes tunes, sections and versions, and sets lengths and limits. Lets people in, gives roles and disables accounts |

- Nobody outside the band learns anything about its music.
- Only an arranger changes a tune, its sections or its versions.
- Only an arranger changes a length or a limit, and doing so changes no rating and starts no new take.
- Only a section leader rates, and only in their own name. Arrangers don't rate.
- A remark is read only by the leader who wrote it and by the arrangers. Scores aren't anonymous: with few ratings, an average gives each one away.

### Who gets in
- Nobody gets into the band by an invitation whose sender has since been demoted or disabled.
- Inviting someone again never changes their role.
- A decision about a person never takes effect if their role, or whether they're disabled, isn't what the arranger saw.
- No change to an account changes a tune or a rating.

### Ratings
- Each leader has one rating, of 1 to 5 stars, for each version and each join. Rating again replaces it.
- A join can only be rated from a version of one section to a version of the next.
- Rewriting or removing a version clears its ratings, and those of the joins into it and out of it.
- Nothing else takes away a leader's rating, unless they withdraw it themselves. A former leader's ratings count, and an arranger can't strike them out.
- What a version plays can't be changed without rewriting it.
- A rating of a version as it was before a rewrite never counts for the new one, however late it arrives.
- Rating a run-through never changes a rating that's already there, whoever gave it.
- A run-through rates nothing that its form didn't list, and either all that the leader hadn't rated there or none of it.

### Slips
- A stray tap or Escape never loses a run-through that could be saved, or a version's typed description, without asking.

### The best way
A sequence's length is the sum of its versions' lengths. It *fits* if its versions are all timed and it's no longer than the tune's limit. With no limit, every sequence fits.

- The best way takes exactly one version of every section, in order.
- It fits, and it never uses an unrated join.
- No other such sequence has a higher total of versions and joins.
- If there's any such sequence, one is suggested.
- Every join to try is part of a sequence that fits.
- The band is only told that there's no join to try if no sequence fits, or if five stars for every untried join would leave the best way unbeaten by any that does.

## Other rules
- **A score** is the average of the leaders' stars, to a tenth, with halves rounded up. Totals add the scores as they're shown, so a way whose exact averages add up to slightly more can lose.
- **An unrated version** may be in the best way, if its joins are rated. It adds nothing to the total, and is marked. So the joins of a new or rewritten version may not be listed to try until it has a rating of its own.
- **Ties.** The version that's listed first wins, working back from the last section, whatever the lengths. Versions are listed in the order in which they were added.
- **Joins to try** count only the sequences that fit. An untried join is listed if a rating of five stars or less would give some way a higher total than the best way's, with the least score that would do it. One that could only tie isn't listed. The easiest come first. If a version needs both an untried join in and an untried join out, its best such pair is listed, unless one of its untried joins is listed alone. If nothing else is listed, one way with some other mix of untried joins is: the one that would have a higher total with the lowest score for each.
- **No way through yet.** The joins to try are then those of the sequence that fits and has the fewest untried ones, and among those the highest total.
- **Lengths and limits** are typed and shown as minutes and two digits of seconds, from 0:01 to 15:00, and anything else is refused with the reason. A stopwatch's 04:05 is read as 4:05, and spaces around it are ignored. A blank clears one. A whole length is in minutes and seconds too, even past an hour.
- **A length belongs to its take.** Adding or rewriting a version asks for one, in a field that starts blank, and a blank leaves the version untimed.
- **A change from an old screen.** Setting a length is refused if the version's length or take isn't the one that was shown, and setting a limit if the limit isn't. A form for a length stays with the take that it was opened on, so after a rewrite it has to be opened again. Rewriting or removing something is refused if a length or a limit in it has changed. A change to another version's length refuses nothing.
- **Times on the best way.** It shows each version's length, and if all are timed, when each starts, the whole length and any time to spare. The list of tunes shows that whole length and the limit. With a limit, untimed versions are listed as still to time, each with its section.
- **What a cut would gain.** The strongest sequence of timed versions and rated joins is shown to the whole band, with its total and how far over it runs, if it's over the limit and there's no best way with as high a total. It's set apart from the best way, on screen and in print.
- **If no sequence fits,** even with untried joins, the band is told which sections have no timed version, or else the shortest possible length and how far over it is. While a section is empty, they're only told that.
- **How close a version comes** counts only ways that fit. Time alone keeps it out if it's in some complete way of rated joins, and none of those fits. Its sheet also says if it's untimed, if it's too long to fit beside the shortest versions of the other sections, or if it's in the stronger way that runs over.
- **Moving or inserting a section** keeps the ratings of joins whose sections are no longer neighbours. They're hidden and don't count, and come back if the sections do.
- **The rehearsal screen** opens on the first section, and stays on the one that it shows until the leader picks another or it's removed.
- **Renaming** a tune, a section or a version keeps its ratings.
- **A rewrite** clears the ratings even if the description stays the same, since a band learns by ear. Each rewrite is a new "take", which is shown beside the version's name wherever it or its joins are rated.
- **Escape under Rewrite or Add a version** asks first if any field has been changed, and saying no keeps all that was typed. Otherwise it closes the form at once, as Cancel always does. A tap beside the form does nothing.
- **A tap just after a rewrite** is stopped once, if that row of stars was on the leader's screen, since they may be rating the old take. The app can't know which they heard, so a second tap counts. So does a first, if the rewrite came while one of their own changes was being saved, or once they've rated something else ten minutes or more after it.
- **A run-through** is rated from a leader's button on Best way and on Rehearse, which isn't printed and is only there while there's a best way. Its form lists that way's versions and joins in playing order, with the leader's own stars. Saving gives the chosen stars, with no remark, to each that the leader has no rating of at that moment, even one that they withdrew while the form was open, and tells them how many that was. If they've rated them all, the form says so and offers no stars.
- **A run-through's form keeps to its way** until it's saved or closed, even through a reload, and even if another way becomes the best or none is. Its names and the leader's stars stay up to date.
- **While a run-through's form could be saved,** even with no stars picked yet, it says if its way isn't the best, and Escape, a tap beside it or a swipe asks before closing it. Saying no leaves it as it was. Cancel never asks.
- **If the arranger changes a run-through's way** while its form is open, so that a listed version is rewritten or removed or a listed join's sections are no longer neighbours, none of it is saved, however often the leader tries. The form marks what has changed and says why. Any other change, such as a new name, length or limit, refuses nothing.
- **A remark** belongs to a rating. It stays when the stars change, and goes when the rating does.
- **The first arranger** comes from the server's settings, and is called "The arranger" until they change their name.
- **Limits.** A tune has up to 30 sections, and a section up to 6 versions. A tune's sections have different names, and so do a section's versions. A name has up to 60 characters, a description 2,000 and a remark 300.
- **Inviting someone again** before they've accepted is refused if the chosen role isn't the one that their invitation now offers, even if its link is dead. Nothing changes and no mail is sent, and the arranger is told its role, and that the person's menu changes it. In the same role, it saves the name that was typed, ends the old link and mails a new one. Someone who is disabled has to be enabled first.
- **An invitation belongs to the arranger who last sent it,** even if another has since changed the role that it offers. When its sender is disabled or given another role, it ends as if it were withdrawn, unless it's been accepted. Enabling the sender, or making them an arranger again, brings none back.
- **An invitation is marked as needing to be sent again** once a week has passed since an arranger last sent it, or once the person has been disabled and enabled since then. Sending it again clears the mark. Someone who has accepted is never marked. Someone who is disabled is only shown as disabled, since they can't be invited again until they're enabled.
- **Band lists the invitations that ended** for the arranger who made the change, with each one's name, address and role, until they clear the list or reload the page.
- **Invitations from before senders were saved** belong to nobody, since nobody knows who sent them. They last until they're accepted or withdrawn or they expire, whoever is demoted or disabled. Sending one again gives it a sender.
- **A call over an account's limit,** which README.md gives, is refused with 429 and saves nothing. Calls that need no account, such as asking to join or for a new password, aren't counted against one.
- **Withdrawing an invitation** ends its link and frees its address. It's refused once the person has accepted.
- **Decisions** are letting in, turning away, giving a role, disabling, enabling and withdrawing an invitation. One from a screen that's out of date changes nothing, and the arranger is told why and sees the person as they now are. A new name, an accepted invitation, a change that has been undone or a change to someone else refuses nothing. If a row changes while Band is open, the next press on a button that it already had is stopped once, since the arranger may not have noticed.
- **Band shows every address whole,** however long, from 320 pixels wide and with no sideways scrolling. Anyone can choose any name, so only the address tells a stranger from a player.
- **A disabled person's role** is shown under Band, since enabling them gives it back.
- **Arrangers** can demote or disable each other, but not themselves.
