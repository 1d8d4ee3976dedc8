import widgets/toasts
import widgets/tooltips
import ./views/monitor { Monitor }
import ./views/who_knows { WhoKnows }
import ./views/timeline { Timeline }
import ./views/top_bar { TopBar }

view Page() {
  <div class="suite dark">
    <TopBar/>
    <main>
      <Monitor/>
      <WhoKnows/>
      <Timeline/>
    </main>
    <toasts.ToastList/>
    <tooltips.Tooltips/>
  </div>
}
