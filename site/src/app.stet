import widgets/dialog
import widgets/toasts
import widgets/tooltips

import ./session
import ./views/inspector { Inspector }
import ./views/scene { Scene }
import ./views/scoreboard { Scoreboard }
import ./views/timeline { Timeline }
import ./views/top_bar { TopBar }
import ./views/trends { Trends }
import ./views/tuning { Tuning }

view Page() {
  <div class="dark console" class.paused={not session.is_running}>
    <TopBar/>
    <main>
      <Scene/>
      <Inspector/>
      <Timeline/>
      <Scoreboard/>
      <Trends/>
      <Tuning/>
    </main>
    <dialog.ConfirmDialog/>
    <toasts.ToastList/>
    <tooltips.Tooltips/>
  </div>
}
