// What a visitor sees, at any address.
import icons { Icon }
import ../../share/products { Swatch }
import ./sign_in { SignInForm }

const fanned: List<Swatch> = [
  :black, :espresso, :chestnut, :mahogany, :red, :copper, :caramel, :honey, :beige, :platinum,
]

pub view Welcome() {
  <main class="welcome">
    <div class="stack">
      <div class="fan" aria-hidden="true">
        for i, swatch in fanned key i {
          <span style.background-color={swatch.color} style.rotate="{i * 15 - 68}deg"></span>
        }
      </div>
      <p class="brand"><Icon name={icons.swatch_book}/>"Swatchbook"</p>
      <h1>"Your color goes where you go."</h1>
      <p class="lead">
        "Your colorist writes down each visit's formula. You share it with the next one, for as long as you choose. House blends keep their secrets."
      </p>
    </div>
    <SignInForm/>
  </main>
}
