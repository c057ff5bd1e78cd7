// What a visitor sees in place of any screen that needs an account.
import ./sign_in { SignInForm }

pub view Welcome() {
  <div class="welcome">
    <div class="stack">
      <h1>"Help choose what's next for the library's computers."</h1>
      <ol class="steps">
        <li>
          <strong>"Suggest something."</strong>
          "Longer sessions? A quiet row? A librarian reads it and puts it to the vote."
        </li>
        <li>
          <strong>"Judge a few from other people."</strong>
          "Say yes, no or skip. The least seen are dealt first, so a late idea gets the same hearing as an early one."
        </li>
        <li>
          <strong>"See what everyone thought."</strong>
          "Scores stay hidden until the round ends, so you can make up your own mind."
        </li>
      </ol>
    </div>
    <SignInForm/>
  </div>
}
