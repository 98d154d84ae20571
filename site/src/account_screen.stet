// A user's own account.
import editing { Draft }
import messages
import widgets/toasts
import ../../share/bilingual { Bilingual }
import ../../src/account
import ./fields { Field, NameFields }
import ./layout { Shell }

view AccountScreen() at "/account" in Shell {
  live me = await Server.account.me()

  <title>{say(:heading)}</title>
  <main class="flow narrow">
    <h1>{say(:heading)}</h1>
    <NameForm name={@me.name}/>
    <PasswordForm/>
  </main>
}

view NameForm(name: Bilingual) {
  var draft = Draft.of(name)

  <form
    class="card"
    edits={edit @draft}
    key="name"
    on.submit={
      await Server.account.rename(form)
      toasts.show(say(:name_saved), kind: :success)
    }
  >
    <p class="muted">{say(:name_hint)}</p>
    <NameFields name={edit @draft}/>
    <footer><button class="primary">{say(:save_name)}</button></footer>
  </form>
}

view PasswordForm() {
  <form
    class="card"
    on.submit={
      await Server.account.change_password(form)
      form.reset()
      toasts.show(say(:password_changed), kind: :success)
    }
  >
    <Field
      label={say(:old_password)}
      name="old_password"
      type="password"
      required
      autocomplete="current-password"
    />
    <Field
      label={say(:new_password)}
      name="new_password"
      type="password"
      required
      autocomplete="new-password"
    />
    <footer><button>{say(:change_password)}</button></footer>
  </form>
}

table Say          | text: Literal? {
  heading          | `Your account`
  name_hint        | `This is how each edition credits your paintings.`
  save_name        | `Save name`
  name_saved       | `Your name has been saved.`
  old_password     | `Current password`
  new_password     | `New password`
  change_password  | `Change password`
  password_changed | `Your password has been changed.`
}

Say is translated
