// What a visitor sees before they sign in.
import ./big_top { BigTop }
import ./sign_in { SignInForm }

pub view Welcome() {
  <main class="welcome">
    <div class="stack">
      <BigTop/>
      <h1>"Pen Pals Down the Road"</h1>
      <p class="lead">
        "The circus is coming to your town, and its children would like to write to your class first."
      </p>
      <ol class="steps">
        <li>"Offer your class, with its ages and school holidays."</li>
        <li>"The circus teacher proposes a pupil, and you say yes or no."</li>
        <li>"We tell you which stop to mail each letter to, until you meet."</li>
      </ol>
    </div>
    <SignInForm/>
  </main>
}
