// What a visitor sees.
import icons { Icon }
import ./sign_in { SignInForm }

pub view Welcome() {
  <main class="welcome">
    <div class="pitch dark">
      <p class="name"><Icon name={icons.flame}/>"Honest Brigade"</p>
      <h1>"Say when you can really turn out."</h1>
      <ul>
        <li><Icon name={icons.eye_off}/>"Nobody reads your marks, not even the captain."</li>
        <li><Icon name={icons.truck}/>"The captain sees just which seats would stay empty."</li>
        <li><Icon name={icons.hand_helping}/>"If you could fill one, you're asked in private."</li>
      </ul>
    </div>
    <div class="entrance"><SignInForm/></div>
  </main>
}
