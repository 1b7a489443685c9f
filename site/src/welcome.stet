// What a visitor sees: the idea in one picture, and the sign-in form.
import ./charts { AxisLabels, ErrorBars }
import ./layout { app_name }
import ./sign_in { SignInForm }

pub view Welcome() {
  <main class="halves">
    <div class="stack">
      <h1>{app_name}</h1>
      <p class="lead">
        "Value a practice house, and have every adjustment marked. A believable answer can hide two mistakes that happened to cancel."
      </p>
      <figure class="note stack">
        <div>
          <AxisLabels/>
          <ErrorBars low={0} high={12_000} longest={12_000}/>
          <ErrorBars low={0} high={0} longest={12_000}/>
          <ErrorBars low={11_500} high={0} longest={12_000}/>
        </div>
        <figcaption>"These net to $500. They're marked as $23,500."</figcaption>
      </figure>
    </div>
    <SignInForm/>
  </main>
}
