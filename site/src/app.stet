import widgets/toasts
import ./views/badges { Souvenirs }
import ./views/land { Land }
import ./views/signpost { Signpost }
import ./views/sky { Sky }
import ./views/toolbox { Hint, Toolbox }

view Page() {
  <main class="light">
    <Toolbox/>
    <div class="stage"><Sky/><Land/><Hint/></div>
    <div class="panel">
      <header>
        <h1>"The Knotted Mountain Road"</h1>
        <p class="muted">"Motorists here prize a properly tangled drive."</p>
      </header>
      <Signpost/>
      <Souvenirs/>
    </div>
    <toasts.ToastList/>
  </main>
}
