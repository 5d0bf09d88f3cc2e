// A user's own account.
import editing { Draft }
import widgets/toasts
import ../../src/account { UserName }
import ./layout { Field, Shell }
import ./parts { role_title }

view AccountScreen() at "/account" in Shell {
  live me = await Server.account.me()

  <title>"Your account · The Best Way Through"</title>
  <header><hgroup><h1>"Your account"</h1><p>{role_title(@me.role)}</p></hgroup></header>
  <div class="columns account">
    <NameForm name={@me.name}/>
    <PasswordForm/>
  </div>
}

view NameForm(name: UserName) {
  var draft = Draft.of(name)

  <form
    class="card"
    edits={edit @draft}
    key={1}
    on.submit={
      await Server.account.rename(form)
      toasts.show("Your name has been saved.", kind: :success)
    }
  >
    <div>
      <label>
        "Name"
        <input value={edit @draft} required autocomplete="name"/>
        <small>"It helps the arranger if you add your pan, as in “Keisha, double seconds”."</small>
      </label>
    </div>
    <button class="primary">"Save name"</button>
  </form>
}

view PasswordForm() {
  var is_changed = false

  <form
    class="card"
    on.submit={
      @is_changed = false
      await Server.account.change_password(form)
      form.reset()
      @is_changed = true
    }
  >
    <Field
      label="Current password"
      name="old_password"
      type="password"
      required
      autocomplete="current-password"
    />
    <Field
      label="New password"
      name="new_password"
      type="password"
      required
      autocomplete="new-password"
    />
    <button class="primary">"Change password"</button>
    <p role="status">
      if @is_changed { "Your password has been changed." }
    </p>
  </form>
}
