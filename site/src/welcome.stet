// What a visitor sees in place of any screen that needs an account.
import ./layout { Brand }
import ./sign_in { SignInForm }

pub view Welcome() {
  <main class="welcome">
    <div class="stack">
      <Brand/>
      <p class="headline">"Water is cheaper together. But who pays what?"</p>
      <p class="muted">
        "Each of you speaks for a village. Share a main from the spring, haggle over the bill, and watch for the neighbors who would do better without you."
      </p>
    </div>
    <SignInForm/>
  </main>
}
