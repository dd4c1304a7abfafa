import widgets/dialog
import widgets/shortcuts
import widgets/toasts

import ./commands
import ./session
import ./views/event_log { EventLog }
import ./views/guide { Guide }
import ./views/inspector { Inspector }
import ./views/scene { Scene }
import ./views/scoreboard { Scoreboard }
import ./views/timeline { Timeline }
import ./views/top_bar { TopBar }
import ./views/trends { Trends }
import ./views/tuning { Tuning }

view Page() {
  var listener = shortcuts.Listener()

  <div
    class="dark console"
    class.paused={not session.is_running}
    on.keydown={
      if @listener.press(event, commands.commands) is some(chosen) { commands.run(chosen) }
    }
  >
    <TopBar/>
    <main>
      <Scene/>
      <Inspector/>
      <Timeline/>
      <Scoreboard/>
      <Trends/>
      <Tuning/>
      <EventLog/>
    </main>
    if session.is_guide_open { <Guide on.close={session.show_guide(false)}/> }
    <dialog.ConfirmDialog/>
    <toasts.ToastList/>
  </div>
}
