// Where the arranger writes a tune's sections and their versions.
import calls
import icons { Icon }
import router
import extra/sortable { Sortable }
import widgets/dialog
import widgets/menus { Menu, MenuItem }
import ../../share/limits
import ../../src/account
import ../../src/arranging
import ../../src/outlines { Outline, Section, Version }
import ./arrange_forms {
  LengthDialog, LimitDialog, NewSectionForm, NewVersionDialog, RenameDialog, RewriteDialog,
}
import ./layout { Shell }
import ./parts { TakeBadge, VersionLength }
import ./tune_header { TuneHeader }

view ArrangeScreen(id: Text) at "/tunes/{id}/arrange" in Shell {
  live me = await Server.account.me()
  live tune = await Server.arranging.outline(id)

  <TuneHeader id={id} name={@tune.name} me={@me} current={:arrange}>
    <TuneMenu tune={@tune}/>
  </TuneHeader>
  <div class="with-aside">
    <aside class="stack">
      <LimitCard tune={@tune}/>
      <div class="card stack">
        <h2>"Sections"</h2>
        if not @tune.sections.is_empty() { <RunningOrder tune={@tune}/> }
        if @tune.sections.size < limits.max_sections {
          <NewSectionForm tune_id={id}/>
        } else {
          <small class="muted">"A tune can have up to {limits.max_sections} sections."</small>
        }
      </div>
    </aside>
    <div class="stack section-cards">
      if @tune.sections.is_empty() {
        <p class="empty">
          "Divide the tune into sections, such as Introduction, Verse, Chorus and Jam. Then list a few versions of each."
        </p>
      }
      for section in @tune.sections {
        <SectionCard tune_id={id} section={section}/>
      }
    </div>
  </div>
}

view LimitCard(tune: Outline) {
  var is_setting = false

  <div class="card row time-limit">
    <h2>
      if tune.limit is some(limit) { "Time limit {limit}" } else { "No time limit" }
    </h2>
    <button class="small end" on.click={@is_setting = true}>
      if tune.limit is none { "Set a limit" } else { "Change limit" }
    </button>
    if @is_setting {
      <LimitDialog tune={tune} on.close={@is_setting = false}/>
    }
  </div>
}

view RunningOrder(tune: Outline) {
  // A section stays where it was dropped while the move is being saved.
  live moves = Server.arranging.move_section.pending.map(call => (call.args.id, call.args.before))
  live sections = after_moves(tune.sections, @moves)

  <Sortable
    items={@sections}
    id={section => section.id}
    name={section => section.name}
    label="Running order"
    class="running-order"
    on.move={Server.arranging.move_section(tune.id, value.id, value.before)}
  >
    view row(section) { {section.name} }
  </Sortable>
}

fn after_moves(take sections: List<Section>, moves: [(Text, Text?)]) -> List<Section> {
  for (id, before) in moves {
    section = sections.remove(sections.find_where(it => it.id == id) else continue)
    sections.insert(sections.find_where(it => before == it.id) else sections.size, section)
  }

  sections
}

view TuneMenu(tune: Outline) {
  live decision = calls.deciding_on(tune)
  var is_renaming = false

  <MoreMenu
    name={tune.name}
    on.rename={@is_renaming = true}
    on.remove={
      if await confirm_removal(tune.name, "All of its sections, versions and ratings go with it.") {
        await Server.arranging.remove_tune(@decision.seen)
        router.push("/")
      }
    }
  />
  if @is_renaming {
    <RenameDialog part={:tune} id={tune.id} name={tune.name} on.close={@is_renaming = false}/>
  }
}

view SectionCard(tune_id: Text, section: Section) {
  live decision = calls.deciding_on(section)
  var is_renaming = false
  var is_adding = false

  <article class="card stack section-card" aria-label={section.name}>
    <header class="row">
      <h2>{section.name}</h2>
      <MoreMenu
        name={section.name}
        on.rename={@is_renaming = true}
        on.remove={
          if await confirm_removal(section.name, "Its versions and their ratings go with it.") {
            await Server.arranging.remove_section(tune_id, @decision.seen)
          }
        }
      />
    </header>
    if section.versions.is_empty() {
      <p class="muted">"There's no way through the tune until this section has a version."</p>
    } else {
      <ul class="list">
        for version in section.versions { <VersionRow version={version}/> }
      </ul>
    }
    if section.versions.size < limits.max_versions {
      <button
        class="ghost small add-version"
        aria-label="Add a version of {section.name}"
        on.click={@is_adding = true}
      >
        <Icon name={icons.plus}/>
        "Add a version"
      </button>
    } else {
      <small class="muted">"A section can have up to {limits.max_versions} versions."</small>
    }
    if @is_adding {
      <NewVersionDialog tune_id={tune_id} section={section} on.close={@is_adding = false}/>
    }
    if @is_renaming {
      <RenameDialog
        part={:section(tune_id)}
        id={section.id}
        name={section.name}
        on.close={@is_renaming = false}
      />
    }
  </article>
}

view VersionRow(version: Version) {
  live decision = calls.deciding_on(version)
  var is_renaming = false
  var is_rewriting = false
  var is_timing = false

  <li tabindex="-1">
    <div>
      <h3>{version.name} <TakeBadge number={version.take_number}/></h3>
      <VersionLength length={version.length}/>
    </div>
    <button class="small" aria-label="Time {version.name}" on.click={@is_timing = true}>
      "Time"
    </button>
    <button class="small" aria-label="Rewrite {version.name}" on.click={@is_rewriting = true}>
      "Rewrite"
    </button>
    <MoreMenu
      name={version.name}
      on.rename={@is_renaming = true}
      on.remove={
        if await confirm_removal(version.name, "Its ratings and those of its joins go with it.") {
          await Server.arranging.remove_version(@decision.seen)
        }
      }
    />
    if not version.notes.is_blank() { <p class="notes">{version.notes}</p> }
    if @is_timing {
      <LengthDialog version={version} on.close={@is_timing = false}/>
    }
    if @is_rewriting {
      <RewriteDialog version={version} on.close={@is_rewriting = false}/>
    }
    if @is_renaming {
      <RenameDialog
        part={:version}
        id={version.id}
        name={version.name}
        on.close={@is_renaming = false}
      />
    }
  </li>
}

view MoreMenu(name: Str, on.rename, on.remove) {
  <Menu class="ghost icon end" aria-label="More for {name}">
    view label() { <Icon name={icons.ellipsis}/> }
    <MenuItem on.click={on.rename()}>"Rename"</MenuItem>
    <MenuItem on.click={on.remove()}>"Remove"</MenuItem>
  </Menu>
}

fn confirm_removal(name: Str, detail: Str) -> Bool {
  await dialog.confirm("Remove {name}?", detail, accept: "Remove", is_destructive: true)
}
