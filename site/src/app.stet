import ./scenes { Scene }
import ./session
import ./views/comparison { Comparison }
import ./views/rate_list { RateList }
import ./views/sound_controls { SoundControls }
import ./views/stage { Stage }
import ./views/time_panel { TimePanel }

view Page() {
  <div class="page dark">
    <header class="masthead">
      <hgroup>
        <h1>"How Often It Happens"</h1>
        <p>"Speed up time until heartbeats become a pitch and birthdays become a beat."</p>
      </hgroup>
      <SoundControls/>
    </header>
    <SceneButtons/>
    <main>
      <RateList/>
      <Stage/>
      <TimePanel/>
      <Comparison/>
    </main>
  </div>
}

view SceneButtons() {
  <div class="scenes" role="group" aria-label="Ready-made rates">
    <span>"Start from"</span>
    for scene in Scene.all {
      <button class="small" on.click={session.open(scene)}>{scene.title}</button>
    }
  </div>
}
