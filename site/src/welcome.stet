// What a visitor sees in place of any screen that needs an account.
import icons { Icon }
import ./sign_in { SignInForm }

pub view Welcome() {
  <div class="welcome">
    <div class="stack">
      <h1>"Our charity fund, divided by all of us"</h1>
      <p><Icon name={icons.list_checks}/>"The board lists good causes and sets a sum aside."</p>
      <p><Icon name={icons.lock}/>"You privately divide that sum as you think best."</p>
      <p><Icon name={icons.scale}/>"The medians decide, so extremes have little pull."</p>
      <a href="/how-it-works">"Try the method for yourself"</a>
    </div>
    <SignInForm/>
  </div>
}
