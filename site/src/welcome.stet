// What a visitor sees.
import icons { Icon }
import messages { translate }
import ../../share/tank { Figures }
import ./layout { LanguageLink }
import ./sign_in { SignInForm }
import ./tank_gauge { TankGauge }

const draining =
  [9, 6, 3, 0].map(left => Figures { tank_size: 10, water_left: left, daily_use: 1, daily_loss: 2 })

pub view Welcome() {
  <main class="welcome">
    <div class="language"><LanguageLink/></div>
    <div class="stack">
      <div class="roof" aria-hidden="true">
        for i, figures in draining key i { <TankGauge figures={figures}/> }
      </div>
      <h1>{translate("Before the Tank Runs Dry")}</h1>
      <p class="lead">
        {translate(
          "We're a women's plumbing cooperative. Tell us about your leak, and we'll go first to the homes whose water won't last."
        )}
      </p>
      <p class="with-icon">
        <Icon name={icons.calendar_days}/>
        {translate("See whether your tank will last until your next water day.")}
      </p>
      <p class="with-icon">
        <Icon name={icons.lock}/>
        {translate("Only our dispatcher and your plumber see your address.")}
      </p>
    </div>
    <SignInForm/>
  </main>
}
