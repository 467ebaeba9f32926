// What a visitor sees, whichever address they came to.
import ../../share/chart { Primal, Section }
import ./sign_in { SignInForm }
import ./steer { Steer }

// A visitor can't read the shop's chart, so the drawing has one section for each primal.
const primals =
  Primal.all.map(primal => Section { id: primal.name, name: primal.title, primal, share: 10 })

pub view Welcome() {
  <main>
    <div class="stack">
      <h1>"My Half of the Beef"</h1>
      <p class="muted">
        "T-bones, or strips and filets? Choose how your side is cut, see what each choice rules out, and know what's going in the freezer."
      </p>
      <Steer sections={primals} kept={["rib", "sirloin", "brisket"]} lit={["short_loin"]}/>
    </div>
    <SignInForm/>
  </main>
}
