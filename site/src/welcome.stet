// What a visitor sees in place of any screen that needs an account.
import ./envelope { Envelope }
import ./sign_in { SignInForm }

pub view Welcome() {
  <main class="welcome">
    <div class="stack">
      <Envelope/>
      <h1>"Everyone writes a story. Everyone gets one back."</h1>
      <p class="muted">
        "Ask for the story that you'd love to read, and write one in secret for someone else in the circle. If a writer runs out of time, the rescue desk looks for another."
      </p>
    </div>
    <SignInForm/>
  </main>
}
