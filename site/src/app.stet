import widgets/toasts
import widgets/tooltips
import ./views/monitor { Monitor }
import ./views/who_knows { WhoKnows }
import ./views/notes { Notes }
import ./views/timeline { Timeline }
import ./views/top_bar { TopBar }

view Page() {
  <div class="suite dark">
    <TopBar/>
    <main>
      <Monitor/>
      <WhoKnows/>
      <Timeline/>
      <div class="side-panels"><Notes/></div>
    </main>
    <toasts.ToastList/>
    <tooltips.Tooltips/>
  </div>
}
