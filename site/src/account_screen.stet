// A user's own account.
import editing { Draft }
import messages { translate }
import widgets/toasts
import ../../src/account
import ../../src/request { Name }
import ./layout { Field, Shell }
import ./words { role_name }

view AccountScreen() at "/account" in Shell {
  live me = await Server.account.me()
  live may_rename = await Server.account.may_rename()

  <title>{translate("Your account")}</title>
  <main class="flow narrow">
    <header>
      <hgroup><h1>{@me.name}</h1><p>{role_name(@me.role)}</p></hgroup>
      <button on.click={Server.sign_out("/")}>{translate("Sign out")}</button>
    </header>
    if @may_rename {
      <NameForm name={@me.name}/>
    } else {
      <p>{translate("To change your name, ask the dispatcher.")}</p>
    }
    <PasswordForm/>
  </main>
}

view NameForm(name: Name) {
  var draft = Draft.of(name)

  <form
    class="card"
    edits={edit @draft}
    key={1}
    on.submit={
      await Server.account.rename(form)
      toasts.show(translate("Your name has been changed."), kind: :success)
    }
  >
    <Field label={translate("Name")} value={edit @draft} required autocomplete="name"/>
    <button>{translate("Change name")}</button>
  </form>
}

view PasswordForm() {
  var is_changed = false

  <form
    class="card"
    on.submit={
      @is_changed = false
      await Server.account.change_password(form)
      form.reset()
      @is_changed = true
    }
  >
    <Field
      label={translate("Current password")}
      name="old_password"
      type="password"
      required
      autocomplete="current-password"
    />
    <Field
      label={translate("New password")}
      name="new_password"
      type="password"
      required
      autocomplete="new-password"
    />
    <button class="primary">{translate("Change password")}</button>
    <p role="status">
      if @is_changed { {translate("Your password has been changed.")} }
    </p>
  </form>
}
