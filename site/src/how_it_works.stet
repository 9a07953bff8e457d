// The rules in brief, for newcomers.
import colors
import ../../share/glaze { Promise, Surface }
import ./sign_in { SignInForm }
import ./swatch { Swatch }

// What a visitor sees in place of any screen that needs an account.
pub view Welcome() {
  <main class="welcome halves">
    <div class="stack">
      <h1>"Glaze Remix Challenge"</h1>
      <p class="pitch">
        "A glaze contest where every entry changes one thing, and a winner shares its points with the recipes it came from."
      </p>
      <HowItWorks/>
    </div>
    <SignInForm/>
  </main>
}

pub view HowItWorks() {
  <ol class="steps">
    <Step name="Remix a recipe" color={colors.rgb(134, 178, 154)} surface={:crackle}>
      "Pick any recipe in the tree, change one thing, and promise an effect."
    </Step>
    <Step name="Fire other people's" color={colors.rgb(68, 87, 124)} surface={:runny}>
      "Report once on whether you got the effect. Nobody tests their own."
    </Step>
    <Step name="Share the points" color={colors.rgb(169, 80, 31)} surface={:crystalline}>
      "Half of each success passes to the parent, and so on up the line. Odd points stay put, and whoever keeps the most wins."
    </Step>
  </ol>
}

view Step(name: Text, color: colors.Color, surface: Surface, children: view()) {
  <li class="with-tile">
    <Swatch promise={Promise { name, effect: name, color, surface }}/>
    <div><strong>{name}</strong><p class="muted">children()</p></div>
  </li>
}
