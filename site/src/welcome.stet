// What a visitor sees in place of any screen that needs an account.
import ../../share/samples { Sample }
import ../../share/survey { Survey }
import ./board { Board, Pipes, Places }
import ./layout { Brand }
import ./sign_in { SignInForm }

pub view Welcome() {
  live survey = Survey(Sample.high_pass.valley())

  <main class="welcome">
    <div class="stack">
      <Brand/>
      <p class="headline">"Water is cheaper together. But who pays what?"</p>
      <p class="muted">
        "Each of you speaks for a village. Share a main from the spring, haggle over the bill, and watch for the neighbors who would do better without you."
      </p>
      <a href="/how-to-play">"See how to play, and try it without an account"</a>
      <Board ground={@survey.valley.ground} aria-hidden="true">
        <Pipes pipes={@survey.network(@survey.valley.everyone())}/>
        <Places valley={@survey.valley}/>
      </Board>
    </div>
    <SignInForm/>
  </main>
}
