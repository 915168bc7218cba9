// What a visitor sees, at any address.
import icons { Icon }
import ./sign_in { SignInForm }

pub view Welcome() {
  <main class="welcome">
    <div class="stack">
      <p class="brand"><Icon name={icons.swatch_book}/>"Swatchbook"</p>
      <h1>"Your color goes where you go."</h1>
      <p class="lead">
        "Your colorist writes down each visit's formula. You share it with the next one, for as long as you choose. House blends keep their secrets."
      </p>
    </div>
    <SignInForm/>
  </main>
}
