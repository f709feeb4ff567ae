// What a visitor sees first, and the explanation that a runner gets beside their form.
import icons { Icon }
import ./sign_in { SignInForm }
import ./spike { SizeTag, Spike }

pub view Welcome() {
  <main class="welcome">
    <div class="pitch">
      <Spike/>
      <h1>"Spikes Down the Line"</h1>
      <p>"One donated pair, and a whole line of runners moves up a size."</p>
      <div class="relay" aria-hidden="true">
        <SizeTag size={20}/><Icon name={icons.chevrons_right}/>
        <SizeTag size={18}/><Icon name={icons.chevrons_right}/>
        <SizeTag size={17}/><Icon name={icons.flag}/>
      </div>
    </div>
    <SignInForm/>
  </main>
}

pub view HowItWorks() {
  <div class="stack how">
    <h2>"How it works"</h2>
    <ol>
      <li>
        <strong>"Get in line."</strong>
        " Say what size you need and which kinds you could use, and list the pair you've outgrown, if you have one. Only coaches see your name."
      </li>
      <li>
        <strong>"A spare pair starts a chain."</strong>
        " Each runner takes a larger pair and frees a smaller one. The longest chain wins, and then the longest wait."
      </li>
      <li>
        <strong>"Everyone says yes."</strong>
        " You see the pair before you agree. If you say no, you keep your place."
      </li>
      <li>
        <strong>"A coach hands them all over at once."</strong>
        " Until then, your old pair stays with you."
      </li>
    </ol>
  </div>
}
