// What a visitor sees.
import ../../share/lunch { Dish }
import ../../src/account
import ./sign_in { SignInForm }
import ./tiffin { Tiffin }

const pictured: List<Dish> = [
  Dish { id: "thepla", name: "Methi thepla", minutes: 25 },
  Dish { id: "rice", name: "Lemon rice", minutes: 15 },
  Dish { id: "sandwich", name: "Bombay sandwich", minutes: 10 },
]

pub view Welcome() {
  live has_cook = Server.account.has_cook()

  <main class="welcome">
    <div class="stack pitch">
      <Tiffin dishes={pictured}/>
      <h1>"Something in Every Tiffin"</h1>
      <p class="muted">
        "Tick what you'd enjoy for tomorrow's lunch, and the cook gets the few dishes that please the most of you."
      </p>
    </div>
    <div class="stack">
      if @has_cook == false {
        <p class="alert warning">
          "This household has no cook yet. To add one, start the server with the settings ADMIN_EMAIL and ADMIN_PASSWORD."
        </p>
      }
      <SignInForm/>
    </div>
  </main>
}
