import widgets/toasts

import ./session
import ./views/inspector { Inspector }
import ./views/scene { Scene }
import ./views/top_bar { TopBar }

view Page() {
  <div class="dark console" class.paused={not session.is_running}>
    <TopBar/>
    <main>
      <Scene/>
      <Inspector/>
    </main>
    <toasts.ToastList/>
  </div>
}
