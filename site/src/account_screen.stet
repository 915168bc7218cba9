// A user's own account.
import editing { Draft }
import widgets/toasts
import ../../src/account
import ../../src/colorists
import ./layout { Field, Shell }

view AccountScreen() at "/account" in Shell {
  live me = await Server.account.me()

  <title>"Your account"</title>
  <h1>"Your account"</h1>
  <div class="panels">
    <div class="stack">
      <SalonForm salon={@me.salon}/>
      <NameForm name={@me.name}/>
    </div>
    <PasswordForm/>
  </div>
}

view SalonForm(salon: colorists.Salon?) {
  var draft = Draft.of(salon)

  <form
    class="card"
    edits={edit @draft}
    key={1}
    on.submit={
      await Server.colorists.set_salon(form)
      toasts.show("Clients can find you in the directory.", kind: :success)
    }
  >
    <h2>
      if salon is none { "Are you a colorist?" } else { "Where you work" }
    </h2>
    <p class="muted">
      "Colorists keep a formula book here. Everyone who has joined can see a colorist's name, salon and email address."
    </p>
    <Field label="Your salon" value={edit @draft} required/>
    <footer>
      if salon is none {
        <button class="primary">"Open my formula book"</button>
      } else {
        <button>"Save salon"</button>
      }
    </footer>
  </form>
}

view NameForm(name: account.UserName) {
  var draft = Draft.of(name)

  <form
    class="card"
    edits={edit @draft}
    key={1}
    on.submit={
      await Server.account.rename(form)
      toasts.show("Your name has been saved.", kind: :success)
    }
  >
    <Field label="Your name" value={edit @draft} required autocomplete="name"/>
    <footer><button>"Save name"</button></footer>
  </form>
}

view PasswordForm() {
  <form
    class="card"
    on.submit={
      await Server.account.change_password(form)
      form.reset()
      toasts.show("Your password has been changed.", kind: :success)
    }
  >
    <h2>"Password"</h2>
    <Field
      label="Current password"
      name="old_password"
      type="password"
      required
      autocomplete="current-password"
    />
    <Field
      label="New password"
      name="new_password"
      type="password"
      required
      autocomplete="new-password"
    />
    <footer><button>"Change password"</button></footer>
  </form>
}
