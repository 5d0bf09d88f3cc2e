# Notes

## Open questions
None.

## Rules that always hold

### Who may see and do what
One server is one band. Nobody sees or does more than this table gives them, so nobody outside the band learns anything about its music.

| Person | Sees | Does |
|-|-|-|
| A visitor | Nothing | Signs in, or asks to join |
| Someone who is waiting | Their own name | Changes their name and password |
| A player | Every tune, its scores, lengths and limit, its best way and its joins to try | The same |
| A section leader | What a player sees, and their own ratings and remarks | The same, and rates in their own name |
| An arranger | What a player sees, everyone's ratings and remarks, and the band's email addresses | Changes their name and password. Writes tunes, sections and versions, and sets lengths and limits. Lets people in, invites them, gives roles and disables accounts. Doesn't rate |

Scores aren't anonymous: with few ratings, an average gives each one away.

### Who gets in
- Nobody gets into the band by an invitation whose sender has since been demoted or disabled, and inviting someone again never changes their role.
- A decision about a person never takes effect if their role, or whether they're disabled, isn't what the arranger saw. The decisions are letting in, turning away, giving a role, disabling, enabling and withdrawing an invitation.
- No change to an account changes a tune or a rating.

### Ratings
- Each leader has one rating, of 1 to 5 stars, for each version and each join. Rating again replaces it.
- A join can only be rated from a version of one section to a version of the next.
- What a version plays only changes by a rewrite, which starts a new *take* even if the description stays the same. A rating of one take never counts for the next, however late it arrives.
- Rewriting or removing a version clears its ratings, and those of the joins into it and out of it. Nothing else takes a rating away, unless its leader withdraws it. So ratings outlast a new name, a former leader's still count, and an arranger can't strike any out.
- Changing a length or a limit changes no rating and starts no new take.
- A run-through never changes a rating that's already there, and rates nothing that its form didn't list. It rates either all that the leader hadn't rated there or none of it.
- A stray tap or Escape never loses a run-through that could be saved, or a version's typed description, without asking.

### The best way
A sequence's length is the sum of its versions' lengths. It *fits* if its versions are all timed and it's no longer than the tune's limit. With no limit, every sequence fits.

- The best way takes exactly one version of every section, in order. It fits, it never uses an unrated join, and no other such sequence has a higher total. If there's any such sequence, one is suggested.
- Every join to try is part of a sequence that fits.
- The band is only told that there's no join to try if no sequence fits, or if five stars for every untried join would leave the best way unbeaten by any that does.

## Other rules

### Scores and suggestions
- **A score** is the average of the leaders' stars, to a tenth, with halves rounded up. Totals add the scores as they're shown, so a way whose exact averages add up to slightly more can lose.
- **An unrated version** may be in the best way, if its joins are rated. It adds nothing to the total, and is marked. So the joins of a new or rewritten version may not be listed to try until it has a rating of its own.
- **A tie** goes to the version that's listed first, working back from the last section, whatever the lengths. Versions are listed in the order in which they were added.
- **A join is listed to try** if five stars or less would give some way a higher total than the best way's, with the least score that would do it. One that could only tie isn't listed. The easiest come first.
  - If a version needs both an untried join in and an untried join out, its best such pair is listed, unless one of its untried joins is listed alone.
  - If nothing else is listed, one way with some other mix of untried joins is: the one that would have a higher total with the lowest score for each.
  - With no way through yet, the joins to try are those of the sequence that fits and has the fewest untried ones, and among those the highest total.
- **How close a version comes** counts only ways that fit. Time alone keeps it out if it's in some complete way of rated joins, and none of those fits. Its sheet also says if it's untimed, if it's too long to fit beside the shortest versions of the other sections, or if it's in the stronger way that runs over.

### Time
- **Lengths and limits** are typed and shown as minutes and two digits of seconds. Anything else, or a time outside the range that README.md gives, is refused with the reason. A stopwatch's 04:05 is read as 4:05, spaces around it are ignored, and a blank clears it. A whole length is in minutes and seconds too, even past an hour.
- **A length belongs to its take.** Adding or rewriting a version asks for one, in a field that starts blank, and a blank leaves it untimed.
- **The best way shows** each version's length, and if all are timed, when each starts, the whole length and any time to spare. The list of tunes shows that whole length and the limit. With a limit, untimed versions are listed as still to time, each with its section.
- **The strongest way that runs over** is shown to the whole band, with its total and how far over it is, unless there's a best way with as high a total. It's the strongest sequence of timed versions and rated joins, and it's set apart from the best way, on screen and in print.
- **If no sequence fits,** even with untried joins, the band is told which sections have no timed version, or else the shortest possible length and how far over it is. While a section is empty, they're only told that.

### Arranging and rehearsing
- **Moving or inserting a section** hides the ratings of joins whose sections are no longer neighbours. They don't count, and come back if the sections do.
- **A rewritten version's take** is shown beside its name wherever it or its joins are rated.
- **A remark** belongs to a rating. It stays when the stars change, and goes when the rating does.
- **The rehearsal screen** opens on the first section, and stays on the one that it shows until the leader picks another or it's removed.
- **A run-through** is rated from a leader's button on Best way and on Rehearse, which is only there while there's a best way, and isn't printed.
  - Its form lists that way's versions and joins in playing order, with up-to-date names and the leader's own stars. It keeps to that way until it's saved or closed, even through a reload. While it could be saved, it says if the way is no longer the best.
  - Saving gives the chosen stars, with no remark, to each that the leader has no rating of at that moment, and tells them how many that was. If they've rated them all, the form says so and offers no stars.
  - If a listed version is rewritten or removed, or a listed join's sections are no longer neighbours, the form marks what has changed, says why, and can't be saved. No other change refuses it.
- **Escape** asks first under Rewrite or Add a version if any field has been changed, and in a run-through's form while that could be saved, even with no stars picked. Saying no leaves the form as it was. Escape closes the arranger's other forms, and a version's sheet, without asking, and Cancel never asks. A tap beside a run-through's form, or a swipe, does as Escape does, and a tap beside an arranger's form does nothing.

### Old screens
- **A screen may be out of date,** and someone whose change is refused or stopped for that is told why.
  - A length is refused if the version's length or take isn't the one that was shown, and a limit if the limit isn't. A form for a length stays with the take that it was opened on, so after a rewrite it has to be opened again. Rewriting or removing something is refused if anything in it has changed, even a length or a limit.
  - After a refused decision, the arranger sees the person as they now are. A new name, an accepted invitation, a change that has been undone or a change to someone else refuses no decision.
  - A screen that has followed a change stops the next press once, since the person may not have noticed. On Band, that's a button that the changed row already had. For a leader, it's a row of stars that was on their screen when it was rewritten. Their first tap does count if the rewrite came while one of their own changes was being saved, or once they've rated something else ten minutes or more after it.

### The band
- **The first arranger** is called "The arranger" until they change their name. Arrangers can demote or disable each other, but not themselves.
- **An invitation** belongs to the arranger who last sent it, even if another has since changed the role that it offers.
  - Sending it again saves the name that was typed, ends the old link and mails a new one. That's refused in any other role than the one that it now offers, even if its link is dead, and the arranger is told its role and that the person's menu changes it. Someone who is disabled has to be enabled first.
  - Band marks it as needing to be sent again once a week has passed since it was last sent, or once the person has been disabled and enabled since then. While they're disabled, they're only shown as disabled. Someone who has accepted is never marked.
  - Until it's accepted it can be withdrawn, which ends its link and frees its address.
  - It ends in the same way when its sender is disabled or given another role, and undoing that brings none back. The arranger who made the change is listed those that ended, with each one's name, address and role, until they clear the list or reload the page.
  - One from before senders were saved belongs to nobody, and so outlasts any arranger, until it's sent again.
- **Band shows** a disabled person's role, since enabling them gives it back. It shows every address whole, from 320 pixels wide and with no sideways scrolling, since anyone can choose any name.
