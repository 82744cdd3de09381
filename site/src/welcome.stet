// What a visitor sees in place of any screen that needs an account.
import router
import ./how_it_works { HowItWorks }
import ./sign_in { SignInForm }

pub view Welcome() {
  <main>
    <hgroup>
      <h1>"The Name That Sticks"</h1>
      <p>
        "A naming contest with a memory test. Find the name that people like today, and still remember tomorrow."
      </p>
    </hgroup>
    <div class="entrance stack">
      if router.segments().first() == "join" {
        <p class="alert primary">"Sign in or create an account to open your invitation."</p>
      }
      <SignInForm/>
    </div>
    <HowItWorks/>
  </main>
}
