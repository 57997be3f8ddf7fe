import ./rules/board { sketched }
import ./views/land { Land }

const first_map = sketched(".\n....╭─╮\n...╭┃─═─╮\n...││.│.│\n...╰═─╯.│\n....╰─..│")

view Page() {
  <main class="light">
    <div class="stage"><Land land={first_map}/></div>
    <div class="panel">
      <header>
        <h1>"The Knotted Mountain Road"</h1>
        <p class="muted">"Motorists here prize a properly tangled drive."</p>
      </header>
    </div>
  </main>
}
