import widgets/dialog
import widgets/toasts
import ./views/stage { Stage }
import ./views/workbench { FreshStarts, Workbench }

view Page() {
  <main class="page">
    <Stage/>
    <div class="notebook">
      <header>
        <h1>"Put the Lid On"</h1>
        <p class="hint">"Plant a little world. How long can it run without being opened?"</p>
      </header>
      <Workbench/>
      <FreshStarts/>
    </div>
    <dialog.ConfirmDialog/>
    <toasts.ToastList/>
  </main>
}
