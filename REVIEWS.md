# Reviews
The owner has since decided all ten questions below, and NOTES.md has the rules as they now stand. The test that could fail by chance has been mended.

## 2027-01-09, at ac0585b
**No bug was found.** Five things below are for the owner to decide.

### What was tried
- **The run-through's form,** in scenes: a double press, Back and Forward, a reload, a restart and a lost or late reply during Save, no signal, a session that ends, and a section or the tune being moved or removed under it. Each saved all or none.
- **Rating and arranging,** in scenes: taps with no signal, a half-typed remark or rewrite under other people's changes, old screens, ties, odd names and odd lengths.
- **The built server:** a visitor and the wrong roles, bad stars, a list of 60, 150 races of two arrangers demoting each other, a new or taken ADMIN_EMAIL, and data saved by the first version.
- **The largest tune,** with 12 leaders' ratings and 300-character remarks on everything. Its standings took 0.1 s and were the same after a kill, and it could be removed.
- **Chromium:** a run-through of 30 sections took under a second at each step with the CPU slowed four times. Long names at 360 px, and printing from dark mode, were fine.

### For the owner to decide
The likeliest to hurt come first. "The example" is the three-section tune in the run-through ticket.

1. **Once a run-through's form is closed or spoiled, the way that was played may have to be rated row by row.** Bo opens the form on Rumble, Runs, Roll, and Cy's ratings make Bells, Plain, Roll the best. Bo closes it, which Escape or a stray tap beside it on a tablet does without asking. Opened again, it lists Bells, Plain, Roll, with no word that the way has changed. A rewrite of one listed version also stops the whole save. In the other direction, a form that's left open for two days still offers its old way, and doesn't say that it's no longer the best. Should the form say when the way has changed?
2. **A first tap can rate a take that the leader hasn't heard.** In the example, Bo is on Rehearse's Intro tab when Runs is rewritten. Five seconds later he opens Verse and gives Runs 1 star, and it counts for take 2, with only the "Take 2" badge to warn him. So does a tap on a row that was on his screen, if he first rates something else 11 minutes after the rewrite. NOTES.md allows both. Should any first tap on a recent rewrite be stopped?
3. **An invitation's role can change unnoticed.** Ann invites Cy as a player, and later sends it again without touching "Their role", which starts at Section leader. Cy is now invited as a leader, and Ann is only told "The invitation is on its way." Or Bo, another arranger, makes the invited Cy an arranger, and Ann then disables Bo. Cy's link still works, and she's an arranger. NOTES.md allows both. Should sending again keep the role, and should a disabled arranger's raise be undone?
4. **Putting a section between two others hides their joins' ratings and remarks, with no warning.** In the example, add Bridge and move it before Verse. Ann's three joins from Intro into Verse, and her remark on one, leave Feedback. NOTES.md says so, and that they come back if the sections do, but no screen does. Should Arrange say it?
5. **A join that would only tie can become the best way, though it isn't listed or is said to need more.** Intro has A and then B, and End has C, all with 4 stars, and B → C has 5. The page says that no untried join would beat the best way. Give A → C 5 stars, and the best way changes from B, C to A, C. In the example with a limit of 8:00, Runs → Stop "Wins with 3.1", and 3 stars put it in the best way. The time-limit ticket asks for that 3.1, so it isn't counted as a bug. But NOTES.md's "Joins to try" promises "the least score" that "would make a new best way", which holds only for a higher total. Should a winning tie be listed, or that line be reworded?

### A test that can fail by chance
test/largest_tune.py can read an invitation's link from the server's log while that line is half written, and then gets 400 for the short code. That happened once to its `new_leader` here, and twice in 400 invitations when the log was read with no pause. The whole link worked.

## 2027-01-09, a second review, at bf7ba2d
**No bug was found.** This looked where the review above didn't. Its five questions are still open, and five more are below.

### What was tried
All of it went through the built server, apart from an invitation's expiry, which was in a scene.
- **Mouse and touch in Chromium:** a double press on Let in, on a remark's Cancel and Save, and on a run-through's Save; dragging a section while another is removed; a dialog whose section moves; a reload in a half-typed dialog; eight tabs at once; and a phone on its side.
- **Feedback's table:** searching, sorting by stars, and filtering by leaders whose names have commas, accents or stray spaces. Also a version whose name and description have `</script>`, a NUL and an emoji.
- **Losing access with screens open:** a demoted arranger, a disabled member, and two leaders sharing a phone, with Back after the demotion and the sign-out. None showed a remark or a change that it shouldn't.
- **Accounts and mail:** joining with an invited address, odd addresses, and restarts after the first arranger's password or role had changed. With a relay that was down through a kill, and then refused or stalled on some addresses, the other mail came within seconds and a withdrawn invitation's never did.
- **A band of 120,** signing in and reading the standings at once. With 30 sections of 6 versions and a limit, the slowest read took 0.6 s, and a rating meanwhile 0.1 s. A tune with 1.5 MB of names and descriptions could be removed.
- **The data folder:** each file cut short or missing, reached through a link, and opened by a second server.

### For the owner to decide
The likeliest to hurt come first.

1. **On a phone, a long address is cut off where people are let in.** Two people called Keisha Mohammed ask to join, as keisha.mohammed.doubleseconds@example.com and the same at example.net. At 360 px both rows read "keisha.mohammed.doubleseconds@exampl…", and waiting people aren't in the table below. Anyone can choose any name, so the address is all that tells a stranger from a player. Should it always be shown whole?
2. **Escape throws away a typed description.** Press Rewrite or Add a version, type 1,700 characters, and press Escape. The dialog closes without asking, and opens again without the text. A click outside doesn't close it, and a reload quotes the text. Should Escape ask first?
3. **Band shows an invitation that can't be used as if it were open.** After eight days Cy is still "Section leader, invited", though a link lasts a week. Disabling an invited person and enabling them again ends their link too, and "Get a new link" then sends nothing, while they're still listed as invited. An address that the relay refuses also stays invited, after "The invitation is on its way." Should Band say which need sending again?
4. **One tap on Withdraw erases a remark, with no question and no undo.** Ann gives Bells 4 stars and "Tenors rush bar 4", taps Withdraw, and gives 4 stars again. The remark has gone. NOTES.md allows that, but on a wide screen Withdraw appears just where the remark's Cancel was. A double press is dropped. Should withdrawing a rating that has a remark ask first?
5. **A data file that's cut short can start the server on older data, with only a line in the log.** Disable Bo, kill the server, cut the last tenth of the rows from state.1, and start it with DATA_THERE=1. Of 41 tunes 28 were left, and Bo was a leader again and still signed in. Other cuts stopped it as damaged. That's the store's way of starting, and README.md warns against cp. Should it also say to check the log and Band after moving or restoring the folder?
