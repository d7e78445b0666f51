// Punchlist checks a board game's parts, and writes the request that goes to factories.
import widgets/dialog
import widgets/tabs
import widgets/toasts
import widgets/tooltips
import ./state
import ./views/board_fit { BoardFits }
import ./views/box_picker { BoxPicker }
import ./views/checks { Checks }
import ./views/game_heading { GameHeading }
import ./views/packed_height { PackedHeight }
import ./views/part_editor { PartEditor }
import ./views/parts_step { PartsStep }
import ./views/player_colors { PlayerColors }
import ./views/project_actions { ExampleNote }
import ./views/request_step { RequestStep }
import ./views/sheets_step { SheetsStep }
import ./views/step_tabs { NextStep, StepTabs }
import ./views/top_bar { TopBar }
import ./views/undo_keys

// Whatever a handler edits goes through `state.change`, which makes the request a draft again. The
// others only set or clear its date, or put a whole game in its place.
claim never uses Storage.set except [
  state.change,
  state.finish,
  state.reopen,
  state.replace_project,
  state.undo,
  state.redo,
]

view Page() {
  <div on.mount={undo_keys.listen()} on.focusin={state.end_gesture()}>
    <TopBar/>
    <ExampleNote/>
    <main>
      if state.is_unreadable {
        <p class="alert warning" role="alert">
          "The game that was saved in this browser couldn't be read, so this is the example."
        </p>
      }
      <GameHeading/>
      <div class="workbench">
        <div class="step">
          <StepTabs/>
          <tabs.Panel id="steps" class="step">
            match state.step {
              :parts => {
                <PartsStep/>
                <PlayerColors/>
              }
              :sheets => <SheetsStep/>
              :box => {
                <BoxPicker/>
                <BoardFits/>
                <PackedHeight/>
              }
              :request => <RequestStep/>
            }
          </tabs.Panel>
          <NextStep/>
        </div>
        <Checks/>
      </div>
    </main>
    if state.editing is some(part) { <PartEditor key={part.id} part={part}/> }
    <dialog.ConfirmDialog/>
    <toasts.ToastList/>
    <tooltips.Tooltips/>
  </div>
}
