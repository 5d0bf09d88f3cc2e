// A version or a join, with its score and whichever ratings the person may read. A section leader
// rates it here.
import calls
import editing { Draft }
import icons { Icon }
import ../../share/scores { Stars }
import ../../src/ratings { Remark, Subject }
import ../../src/standings { Opinion, Tally }
import ./lookups { own_rating }
import ./parts { Score }

// `title` names it for a screen reader, and `children` is what shows.
pub view TallyRow(title: Str, tally: Tally, may_rate: Bool, children: view()) {
  live mine = own_rating(tally)

  <li class="tally" aria-label={title}>
    <div class="tally-title">
      children()
      <p class="tally-score">
        <Score tenths={tally.score}/>
        if tally.count > 0 {
          <small>" from {tally.count.with_noun("leader", "leaders")}"</small>
        }
      </p>
    </div>
    if may_rate {
      <StarPicker title={title} subject={tally.subject} saved={@mine?.stars}/>
      if @mine is some(mine) {
        <OwnRemark title={title} subject={tally.subject} remark={mine.remark}/>
      }
    } else {
      for opinion in tally.opinions { <OpinionLine opinion={opinion}/> }
    }
  </li>
}

table meaning(stars: Int) -> Str {
  1    => "Doesn't work"
  2    => "Rough"
  3    => "Will do"
  4    => "Strong"
  else => "Sweet pan!"
}

view StarPicker(title: Str, subject: Subject, saved: Stars?) {
  // The screen follows a rewrite by itself, but the leader may be rating what they heard before it.
  live decision = calls.deciding_on(subject)

  // The stars show at once, and go back if the server refuses them.
  live latest = Server.ratings.rate.pending.last_where(call => call.args.subject.value == subject)
  live given = if @latest is some(call) { call.args.stars } else { saved }

  <StarButtons title={title} given={@given} on.pick={Server.ratings.rate(@decision.seen, value)}/>
}

pub view StarButtons(title: Str, given: Stars?, on.pick: Stars) {
  <div class="star-picker" role="group" aria-label="Your rating of {title}">
    for stars in 1..=5 {
      <button
        type="button"
        class="plain"
        class.lit={stars <= (given else 0)}
        aria-label="{stars.with_noun("star", "stars")} for {title}"
        aria-pressed={given == stars}
        on.click={on.pick(stars)}
      >
        <Icon name={icons.star}/>
      </button>
    }
    <small>
      if given is some(stars) { {meaning(stars)} } else { "Not rated by you" }
    </small>
  </div>
}

view OwnRemark(title: Str, subject: Subject, remark: Remark) {
  live decision = calls.deciding_on(subject)
  var is_editing = false

  <div class="own-remark row">
    if @is_editing {
      <RemarkForm subject={subject} remark={remark} on.close={@is_editing = false}/>
    } else {
      if not remark.is_blank() { <q>{remark}</q> }
      <button class="link" aria-label="Remark on {title}" on.click={@is_editing = true}>
        if remark.is_blank() { "Tell the arranger why" } else { "Edit" }
      </button>
      <button
        class="link end"
        aria-label="Withdraw your rating of {title}"
        on.click={Server.ratings.rate(@decision.seen, none)}
      >
        "Withdraw"
      </button>
    }
  </div>
}

view RemarkForm(subject: Subject, remark: Remark, on.close) {
  var draft = Draft.of(remark)

  <form
    class="row"
    edits={edit @draft}
    key="{subject.first.id} {subject.last.id}"
    on.submit={
      await Server.ratings.remark(subject, form)
      on.close()
    }
  >
    <div>
      <input
        aria-label="Remark"
        placeholder="Only you and the arranger will read this"
        value={edit @draft}
        autofocus
      />
    </div>
    <button class="primary">"Save"</button>
    <button type="button" on.click={on.close()}>"Cancel"</button>
  </form>
}

view OpinionLine(opinion: Opinion) {
  <p class="opinion">
    "{opinion.leader} gave {opinion.stars}"
    if not opinion.remark.is_blank() {
      ": "
      <q>{opinion.remark}</q>
    }
  </p>
}
