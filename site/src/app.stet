import widgets/dialog
import widgets/toasts
import widgets/tooltips
import ./views/cast_sheet { CastSheet }
import ./views/comparison { Comparison }
import ./views/help { Help }
import ./views/moment_form { MomentForm }
import ./views/monitor { Monitor }
import ./views/who_knows { WhoKnows }
import ./views/notes { Notes }
import ./commands
import ./comparing
import ./editing
import ./views/scene_form { SceneForm }
import ./views/scene_panel { ScenePanel }
import ./views/timeline { Timeline }
import ./views/top_bar { TopBar }
import ./views/versions { VersionForm }

view Page() {
  <div class="suite dark" on.keydown={commands.press(event)}>
    <TopBar/>
    <main>
      <Monitor/>
      <WhoKnows/>
      <Timeline/>
      if comparing.other is some(other) { <Comparison other={other}/> }
      <div class="side-panels"><Notes/><ScenePanel/></div>
    </main>
    if editing.form is some(form) { <OpenForm form={form}/> }
    <dialog.ConfirmDialog/>
    <toasts.ToastList/>
    <tooltips.Tooltips/>
  </div>
}

view OpenForm(form: editing.Form) {
  match form {
    :new_scene => <SceneForm/>
    :scene(id) => <SceneForm id={id}/>
    :new_moment(place) => <MomentForm place={place}/>
    :moment(place, id) => <MomentForm place={place} id={id}/>
    :new_version => <VersionForm/>
    :version(id) => <VersionForm id={id}/>
    :cast => <CastSheet/>
    :help => <Help/>
  }
}
