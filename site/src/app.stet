import icons { Icon }
import widgets/toasts
import ./links/sharing
import ./presenter
import ./scenes { Scene }
import ./session
import ./views/comparison { Comparison }
import ./views/rate_list { RateList }
import ./views/slide { Slide }
import ./views/sound_controls { SoundControls }
import ./views/stage { Stage }
import ./views/talk_panel { TalkPanel }
import ./views/time_panel { TimePanel }

view Page() {
  <div class="page dark" class.is-covered={presenter.is_on}>
    <header class="masthead">
      <hgroup>
        <h1>"How Often It Happens"</h1>
        <p>"Speed up time until heartbeats become a pitch and birthdays become a beat."</p>
      </hgroup>
      <SoundControls/>
    </header>
    <div class="toolbar">
      <SceneButtons/>
      <button class="ghost small" on.click={sharing.copy_link()}>
        <Icon name={icons.link}/>"Copy link"
      </button>
    </div>
    <main class.has-many-rates={session.mortar.voices.size > 5}>
      <RateList/>
      <Stage/>
      <TimePanel/>
      <TalkPanel/>
      <Comparison/>
    </main>
    <footer class="small-print">
      "Rates are kept as exact fractions, and “≈” marks a figure that’s rounded for reading. "
      "A year is 365.25 days, and a month is a twelfth of that. "
      "Many ears and speakers give out before 20,000 Hz."
    </footer>
    // A toast would cover the presentation's buttons.
    if presenter.is_on { <Slide/> } else { <toasts.ToastList/> }
  </div>
}

view SceneButtons() {
  <div class="scenes" role="group" aria-label="Ready-made rates">
    <span>"Start from"</span>
    for scene in Scene.all {
      <button class="small" on.click={session.open(scene.setup())}>{scene.title}</button>
    }
  </div>
}
