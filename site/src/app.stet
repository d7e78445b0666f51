// Punchlist checks a board game's parts, and writes the request that goes to factories.
import widgets/toasts
import ./state
import ./views/game_heading { GameHeading }
import ./views/part_editor { PartEditor }
import ./views/parts_step { PartsStep }

view Page() {
  <div class="app">
    <header class="top-bar">
      <img src="/logo.svg" alt="" width="30" height="30"/>
      <h1>"Punchlist"</h1>
      <p class="wide-only">"Check your board game before you ask factories for a price"</p>
    </header>
    <main>
      <GameHeading/>
      <PartsStep/>
    </main>
    if state.editing is some(part) { <PartEditor key={part.id} part={part}/> }
    <toasts.ToastList/>
  </div>
}
