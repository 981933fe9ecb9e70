// A user's own account.
import editing { Draft }
import ../../src/account
import ./layout { Field, Shell }

view AccountScreen() at "/account" in Shell {
  live is_admin = await Server.account.is_admin()
  live name = await Server.account.my_name()
  var is_changed = false

  <title>"Your account"</title>
  <nav class="row">
    <a href="/">"Back"</a>
    if @is_admin { <a href="/people">"People"</a> }
  </nav>
  <h1>"Your account"</h1>
  <NameForm name={@name}/>
  <form
    class="card sheet"
    on.submit={
      @is_changed = false
      await Server.account.change_password(form)
      form.reset()
      @is_changed = true
    }
  >
    <Field
      label="Current password"
      name="old_password"
      type="password"
      required
      autocomplete="current-password"
    />
    <Field
      label="New password"
      name="new_password"
      type="password"
      required
      autocomplete="new-password"
    />
    <button class="primary">"Change password"</button>
    <p role="status">
      if @is_changed { "Your password has been changed." }
    </p>
  </form>
}

view NameForm(name: account.UserName) {
  var draft = Draft.of(name)

  <form
    class="card sheet"
    edits={edit @draft}
    key={1}
    on.submit={await Server.account.rename(form)}
  >
    <Field label="The name that others see" value={edit @draft} required/>
    <button>"Change name"</button>
  </form>
}
