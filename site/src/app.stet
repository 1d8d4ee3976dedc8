import widgets/toasts
import widgets/tooltips
import ./views/timeline { Timeline }
import ./views/top_bar { TopBar }

view Page() {
  <div class="suite dark">
    <TopBar/>
    <main><Timeline/></main>
    <toasts.ToastList/>
    <tooltips.Tooltips/>
  </div>
}
