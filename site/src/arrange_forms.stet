// The arranger's forms.
import calls
import editing { Draft }
import form_state
import widgets/dialog { AlertDialog }
import ../../src/arranging
import ../../src/outlines { Name, Outline, Section, Version }
import ../../src/ratings { Heard }
import ./layout { Field }
import ./parts { TakeBadge }

pub view NewSectionForm(tune_id: Text) {
  <form
    class="row"
    on.submit={
      _ = await Server.arranging.add_section(tune_id, form)
      form.reset()
    }
  >
    <div><input name="name" aria-label="New section" placeholder="New section" required/></div>
    <button class="primary" aria-label="Add section">"Add"</button>
  </form>
}

// Asks first, if anything in the form has been changed.
fn may_discard(form_id: Str) -> Bool {
  if not form_state.is_dirty(form_id) { return true }
  await dialog.confirm(
    "Throw away what you've typed?",
    accept: "Throw it away",
    decline: "Keep editing",
    is_destructive: true,
  )
}

pub view NewVersionDialog(tune_id: Text, section: Section, on.close) {
  <AlertDialog
    aria-label="New version"
    on.close={if await may_discard("new-version") { await on.close() }}
  >
    <h2>"A new version of {section.name}"</h2>
    <form
      id="new-version"
      on.submit={
        _ = await Server.arranging.add_version(tune_id, section.id, form)
        on.close()
      }
    >
      <Field label="Name" name="name" required autocomplete="off" autofocus/>
      <label>
        "What's played"
        <textarea name="notes" placeholder="Who has the melody, the key, how it ends…"></textarea>
      </label>
      <LengthField label="Length" if_blank="to time it later" name="length"/>
      <footer>
        <button type="button" on.click={on.close()}>"Cancel"</button>
        <button class="primary">"Add version"</button>
      </footer>
    </form>
  </AlertDialog>
}

pub view RewriteDialog(version: Version, on.close) {
  live decision = calls.deciding_on(version)

  <AlertDialog aria-label="Rewrite" on.close={if await may_discard("rewrite") { await on.close() }}>
    <h2>"Rewrite {version.name}"</h2>
    <form
      id="rewrite"
      on.submit={
        await Server.arranging.rewrite_version(@decision.seen, form)
        on.close()
      }
    >
      <label>
        "What's played now"
        <textarea name="notes" value={version.notes} autofocus></textarea>
      </label>
      <LengthField label="Length of the new take" if_blank="to time it later" name="length"/>
      <p class="alert warning">
        "This clears its ratings, and those of the joins into it and out of it. The leaders will have to hear it again."
      </p>
      <footer>
        <button type="button" on.click={on.close()}>"Cancel"</button>
        <button class="primary">"Rewrite and clear ratings"</button>
      </footer>
    </form>
  </AlertDialog>
}

pub view LengthDialog(version: Version, on.close) {
  // This doesn't follow a rewrite, so that a reading of the old take is never saved for the new.
  var timed = Heard { id: version.id, revision: version.revision }
  var draft = Draft.of(version.length)

  <AlertDialog aria-label="Time a version" on.close={on.close()}>
    <h2>"Time {version.name}" <TakeBadge revision={@timed.revision}/></h2>
    <form
      edits={edit @draft}
      key="{@timed.id} {@timed.revision}"
      on.submit={
        await Server.arranging.set_length(@timed, form)
        on.close()
      }
    >
      <LengthField label="Length" if_blank="for no length" value={edit @draft} autofocus/>
      <p class="muted">"Timing a version keeps its ratings."</p>
      <footer>
        <button type="button" on.click={on.close()}>"Cancel"</button>
        <button class="primary">"Save"</button>
      </footer>
    </form>
  </AlertDialog>
}

pub view LimitDialog(tune: Outline, on.close) {
  var draft = Draft.of(tune.limit)

  <AlertDialog aria-label="Set the time limit" on.close={on.close()}>
    <h2>"The time limit for {tune.name}"</h2>
    <form
      edits={edit @draft}
      key={tune.id}
      on.submit={
        await Server.arranging.set_limit(tune.id, form)
        on.close()
      }
    >
      <LengthField label="Time limit" if_blank="for no limit" value={edit @draft} autofocus/>
      <p class="muted">"With a limit, only versions that are timed can be in the best way."</p>
      <footer>
        <button type="button" on.click={on.close()}>"Cancel"</button>
        <button class="primary">"Save"</button>
      </footer>
    </form>
  </AlertDialog>
}

// It isn't numeric, since a phone's number pad has no colon.
view LengthField(label: Str, if_blank: Str, ...input) {
  <div class="length-field">
    <label>{label} <input placeholder="m:ss" autocomplete="off" .../></label>
    <small class="muted">"Minutes and seconds, such as 2:05. Leave it blank {if_blank}."</small>
  </div>
}

pub type Part = tune | section(tune_id: Text) | version

pub view RenameDialog(part: Part, id: Text, name: Name, on.close) {
  var draft = Draft.of(name)

  <AlertDialog aria-label="Rename" on.close={on.close()}>
    <h2>"Rename {name}"</h2>
    <form
      edits={edit @draft}
      key={id}
      on.submit={
        match part {
          :tune => await Server.arranging.rename_tune(id, form)
          :section(tune_id) => await Server.arranging.rename_section(tune_id, id, form)
          :version => await Server.arranging.rename_version(id, form)
        }

        on.close()
      }
    >
      <Field label="Name" value={edit @draft} required autocomplete="off" autofocus/>
      <p class="muted">"Renaming keeps the ratings."</p>
      <footer>
        <button type="button" on.click={on.close()}>"Cancel"</button>
        <button class="primary">"Save"</button>
      </footer>
    </form>
  </AlertDialog>
}
