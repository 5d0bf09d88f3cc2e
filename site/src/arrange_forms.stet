// The arranger's forms.
import calls
import calls { Edit }
import editing { Draft }
import form_state
import widgets/dialog { AlertDialog }
import ../../share/lengths { Length }
import ../../src/arranging
import ../../src/outlines { Name, Outline, Section, Version }
import ./layout { Field }
import ./lookups { current_take }
import ./parts { TakeBadge }

pub view NewSectionForm(tune_id: Text) {
  <form
    class="row"
    on.submit={
      _ = await Server.arranging.add_section(tune_id, form)
      form.reset()
    }
  >
    <div><input name="name" aria-label="New section" placeholder="New section" required/></div>
    <button class="primary" aria-label="Add section">"Add"</button>
  </form>
}

pub view NewVersionDialog(tune_id: Text, section: Section, on.close) {
  <FormDialog
    label="New version"
    button="Add version"
    guarded_id="new-version"
    on.close={on.close()}
    on.submit={
      _ = await Server.arranging.add_version(tune_id, section.id, form)
      on.close()
    }
  >
    view heading() { "A new version of {section.name}" }
    <Field label="Name" name="name" required autocomplete="off" autofocus/>
    <label>
      "What's played"
      <textarea name="notes" placeholder="Who has the melody, the key, how it ends…"></textarea>
    </label>
    <LengthField label="Length" if_blank="to time it later" name="length"/>
  </FormDialog>
}

pub view RewriteDialog(version: Version, on.close) {
  live decision = calls.deciding_on(version)

  <FormDialog
    label="Rewrite"
    button="Rewrite and clear ratings"
    guarded_id="rewrite"
    on.close={on.close()}
    on.submit={
      await Server.arranging.rewrite_version(@decision.seen, form)
      on.close()
    }
  >
    view heading() { "Rewrite {version.name}" }
    <label>
      "What's played now"
      <textarea name="notes" value={version.notes} autofocus></textarea>
    </label>
    <LengthField label="Length of the new take" if_blank="to time it later" name="length"/>
    <p class="alert warning">
      "This clears its ratings, and those of the joins into it and out of it. The leaders will have to hear it again."
    </p>
  </FormDialog>
}

pub view LengthDialog(version: Version, on.close) {
  // This doesn't follow a rewrite, so that a reading of the old take is never saved for the new.
  var timed = current_take(version)

  <TimeDialog
    label="Time a version"
    field="Length"
    if_blank="for no length"
    saved={version.length}
    form_key="{@timed.id} {@timed.number}"
    on.save={_ = await Server.arranging.set_length(@timed, value)}
    on.close={on.close()}
  >
    view heading() {
      "Time {version.name}" <TakeBadge number={@timed.number}/>
    }
    "Timing a version keeps its ratings."
  </TimeDialog>
}

pub view LimitDialog(tune: Outline, on.close) {
  <TimeDialog
    label="Set the time limit"
    field="Time limit"
    if_blank="for no limit"
    saved={tune.limit}
    form_key={tune.id}
    on.save={_ = await Server.arranging.set_limit(tune.id, value)}
    on.close={on.close()}
  >
    view heading() { "The time limit for {tune.name}" }
    "With a limit, only versions that are timed can be in the best way."
  </TimeDialog>
}

pub type Part = tune | section(tune_id: Text) | version

pub view RenameDialog(part: Part, id: Text, name: Name, on.close) {
  var draft = Draft.of(name)

  <FormDialog
    label="Rename"
    edits={edit @draft}
    key={id}
    on.close={on.close()}
    on.submit={
      match part {
        :tune => await Server.arranging.rename_tune(id, form)
        :section(tune_id) => await Server.arranging.rename_section(tune_id, id, form)
        :version => await Server.arranging.rename_version(id, form)
      }

      on.close()
    }
  >
    view heading() { "Rename {name}" }
    <Field label="Name" value={edit @draft} required autocomplete="off" autofocus/>
    <p class="muted">"Renaming keeps the ratings."</p>
  </FormDialog>
}

// ## What the dialogs share

// Escape closes it at once, unless its form has a `guarded_id` and a field has been changed.
view FormDialog(
  label: Str,
  heading: view(),
  children: view(),
  on.close,
  button: Str = "Save",
  guarded_id: HtmlName? = none,
  ...form,
) {
  <AlertDialog aria-label={label} on.close={if await may_discard(guarded_id) { await on.close() }}>
    <h2>heading()</h2>
    <form id={guarded_id} ...>
      children()
      <footer>
        <button type="button" on.click={on.close()}>"Cancel"</button>
        <button class="primary">{button}</button>
      </footer>
    </form>
  </AlertDialog>
}

fn may_discard(form_id: Str?) -> Bool {
  if form_id is not some(id) or not form_state.is_dirty(id) { return true }
  await dialog.confirm(
    "Throw away what you've typed?",
    accept: "Throw it away",
    decline: "Keep editing",
    is_destructive: true,
  )
}

// Edits a saved length or limit. `children` is a note under the field.
view TimeDialog(
  label: Str,
  heading: view(),
  field: Str,
  if_blank: Str,
  saved: Length?,
  form_key: Text,
  children: view(),
  on.save: Edit<Length?>,
  on.close,
) {
  var draft = Draft.of(saved)

  <FormDialog
    label={label}
    heading={heading}
    edits={edit @draft}
    key={form_key}
    on.close={on.close()}
    on.submit={
      await on.save(form)
      on.close()
    }
  >
    <LengthField label={field} if_blank={if_blank} value={edit @draft} autofocus/>
    <p class="muted">children()</p>
  </FormDialog>
}

// It isn't numeric, since a phone's number pad has no colon.
view LengthField(label: Str, if_blank: Str, ...input) {
  <div class="length-field">
    <label>{label} <input placeholder="m:ss" autocomplete="off" .../></label>
    <small class="muted">"Minutes and seconds, such as 2:05. Leave it blank {if_blank}."</small>
  </div>
}
