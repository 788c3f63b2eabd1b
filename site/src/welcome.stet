// What a visitor sees in place of any screen that needs an account.
import ../../share/pattern_tools
import ../../share/picture { Picture }
import ../../share/yarns { usual_yarns }
import ./drawing { Thumbnail }
import ./sign_in { SignInForm }

pub view Welcome() {
  <div class="woven-band"></div>
  <main class="welcome">
    <div class="wide-only">
      <Thumbnail picture={Picture { rows: pattern_tools.example(), yarns: usual_yarns }}/>
    </div>
    <SignInForm/>
  </main>
}
