// What a visitor sees, in place of any screen that needs an account.
import icons { Icon }
import router
import ./layout { Brand }
import ./sign_in { SignInForm }

pub view Welcome() {
  <main class="welcome">
    <div class="scenery">
      <Brand/>
      <h1>"Someone always cancels. Agree now on who pays."</h1>
      <p>"A cost sheet for group trips that stays fair when plans change."</p>
      if router.segments().first() == "join" {
        <b>"You've been invited on a trip. Sign in or create an account to see it."</b>
      }
    </div>
    <SignInForm/>
    <HouseRules/>
  </main>
}

pub view HouseRules() {
  <ol class="house-rules">
    <li>
      <Icon name={icons.lock}/>
      <b>"Costs lock in"</b>
      <span>"Each one has a last day on which it can be canceled."</span>
    </li>
    <li>
      <Icon name={icons.door_open}/>
      <b>"Leave, and you owe what's locked"</b>
      <span>"You see the price first, and the day that it goes up."</span>
    </li>
    <li>
      <Icon name={icons.handshake}/>
      <b>"A newcomer sets someone free"</b>
      <span>"Each one takes over from whoever has been waiting longest."</span>
    </li>
  </ol>
}
