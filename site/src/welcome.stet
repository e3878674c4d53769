// What a visitor sees before they sign in.
import ./sign_in { SignInForm }

pub view Welcome() {
  <div class="welcome">
    <div class="stack">
      <div class="doors" aria-hidden="true"><i></i><i></i><i></i></div>
      <h1>"Tried on Three Rooms"</h1>
      <p class="lead">"Step into the Bütt with jokes that you know will land."</p>
      <ol>
        <li>"Write down your jokes. Only you and the coaches see them."</li>
        <li>"Try each at three tryouts, where a coach scores the laughter."</li>
        <li>"Get the funniest speech that fits your slot."</li>
      </ol>
    </div>
    <SignInForm/>
  </div>
}
