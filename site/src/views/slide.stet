// The step that's being presented, filling the window.
import icons { Icon }
import extra/undo { History }
import widgets/dialog
import widgets/shortcuts { Command }
import ../audio/speaker
import ../mortar { Pair }
import ../pattern { Pattern }
import ../presenter
import ../session
import ../show { Direction }
import ../wording
import ./comparison { Ratio, describe_repeat }
import ./sound_controls
import ./stage { Bowl }
import ./wheel { Wheel }

// Clickers send either the arrows or the page keys.
const commands: List<Command<Direction>> = [
  Command { id: :on, label: "Next step", keys: "right" },
  Command { id: :on, label: "Next step", keys: "space" },
  Command { id: :on, label: "Next step", keys: "pagedown" },
  Command { id: :back, label: "Previous step", keys: "left" },
  Command { id: :back, label: "Previous step", keys: "pageup" },
]

// A longer sentence is set in smaller type, or it can run into the text around it, as the test on a
// projector shows at 220. It has figures and no names, so its size in bytes is close to its length.
const longest_large_sentence = 200

fn size_of(caption: Str) -> Literal {
  match caption.char_count() {
    0..=32 => "short"
    33..=70 => "medium"
    else => "long"
  }
}

pub view Slide() {
  // Presenting makes no edit, takes none back, and leaves the page's dial alone.
  claim never uses History.change
  claim never uses History.undo
  claim never uses session.set_speed
  claim never uses session.toggle_sweep

  var listener = shortcuts.Listener()

  step = presenter.step else return

  <dialog.Dialog class="presentation" aria-label="Presentation" on.close={presenter.leave()}>
    <div
      class="slide"
      tabindex="-1"
      autofocus
      on.keydown={
        if @listener.press(event, commands) is some(direction) { presenter.go(direction) }
      }
    >
      // Only a link that's written by hand can put a line break in a caption.
      <h2 class={size_of(step.caption)} aria-live="polite">{step.caption.replace("\n", " ")}</h2>
      if step.compared() is some(pair) { <Compared pair={pair}/> } else { <Pounded/> }
      <p class="pace">
        <span>"Each second holds"</span>
        <strong>{wording.span(presenter.speed)}</strong>
      </p>
      <Controls/>
    </div>
  </dialog.Dialog>
}

view Pounded() {
  live heard = presenter.mortar.heard_at(presenter.speed)

  <div class="pounded"><Bowl heard={@heard} is_projected/></div>
}

view Compared(pair: Pair) {
  live cycle = Pattern(pair.ratio())
  live sentence = describe_repeat(pair, @cycle)

  <div class="compared">
    <Wheel pair={pair} cycle={@cycle} is_projected/>
    <div class="words">
      <Ratio pair={pair} cycle={@cycle} is_projected/>
      <p class="sentence" class.long={@sentence.size > longest_large_sentence}>"{@sentence}"</p>
    </div>
  </div>
}

view Controls() {
  <div class="controls">
    if speaker.has_failed {
      <p class="danger" role="alert">{sound_controls.failure_message}</p>
    }
    if presenter.current is some(shown) {
      <p class="count">"{shown.place + 1} of {shown.steps.size}"</p>
      <div class="buttons">
        <GoButton direction={:back} label="Previous step" can_go={shown.can_go(:back)}/>
        <GoButton direction={:on} label="Next step" can_go={shown.can_go(:on)}/>
        <button
          aria-label={sound_controls.button_label}
          title={sound_controls.button_label}
          on.click={speaker.toggle()}
        >
          <Icon name={if speaker.is_on { icons.volume_2 } else { icons.volume_x }}/>
        </button>
        <button aria-label="Leave" title="Leave" on.click={presenter.leave()}>
          <Icon name={icons.x}/>
        </button>
      </div>
    }
  </div>
}

// A button that was really disabled would lose the focus, and the clicker's keys with it.
view GoButton(direction: Direction, label: Str, can_go: Bool) {
  <button
    aria-label={label}
    title={label}
    aria-disabled={not can_go}
    on.click={presenter.go(direction)}
  >
    <Icon name={if direction == :on { icons.chevron_right } else { icons.chevron_left }}/>
  </button>
}
