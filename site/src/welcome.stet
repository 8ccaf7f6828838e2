// What a visitor sees in place of any screen.
import icons { Icon }
import ./layout { Brand }
import ./sign_in { SignInForm }

pub view Welcome() {
  <main class="welcome">
    <div class="pitch">
      <Brand/>
      <p class="tagline">"Stories, one episode at a time."</p>
      <ul class="wide-only">
        <Point icon={icons.hourglass} lead="Wait, and read for free.">
          "Every serial gives you a free pass after each wait, good for its older episodes."
        </Point>
        <Point icon={icons.gift} lead="Read ahead with a gift.">
          "Gift passes from our editors open even the newest."
        </Point>
        <Point icon={icons.book_open} lead="Keep what you open.">
          "An episode stays yours for good."
        </Point>
      </ul>
    </div>
    <SignInForm/>
  </main>
}

view Point(icon: icons.Drawing, lead: Str, children: view()) {
  <li><Icon name={icon} class="point-icon"/><div><strong>{lead}</strong>children()</div></li>
}
