// The stage, with its figures above it and its controls below.
import icons { Icon }
import widgets/shortcuts { KeyCaps }
import ../picture/fruit { Fruit }
import ../picture/layout { Point }
import ../picture/stage { Stage }
import ../rules/round { Round }
import ../state/double_press
import ../state/mode
import ./captions { caption }

// `notice` is drawn with the stage, which starts afresh when `round_number` changes.
pub view Board(
  round: Round,
  round_number: Int,
  is_active: Bool,
  can_undo: Bool,
  hint: Str? = none,
  figures: view(),
  notice: view(),
  extra_button: view(),
) {
  live game = round.game
  live words = caption(@game)

  // A tap is judged as it lands, even where it doesn't press until it lifts.
  var is_meant = false

  fn land(pointer: PointerEvent) {
    @is_meant = pointer.button == 0 and not double_press.is_too_soon(pointer.time_stamp)
    if @is_meant and not may_scroll(pointer, round) { mode.apply(:rotate) }
  }

  <section id="board" class="board" aria-label="Board">
    <dl class="figures">
      figures()
      <Waiting numbers={@game.waiting()} all_numbers={@game.numbers}/>
    </dl>
    if hint is some(text) { <p class="hint">{text}</p> }
    <div
      class="window"
      class.active={is_active}
      class.timed={round.is_timed}
      on.pointerdown={land(event)}
      on.pointerup={if @is_meant and may_scroll(event, round) { mode.apply(:rotate) }}
    >
      <div class="picture"><Stage key={round_number} round={round}/></div>
      notice()
    </div>
    <div class="controls">
      // On the clock, the words change too often to be read aloud.
      <p class="caption" aria-live={if round.is_timed { "off" } else { "polite" }}>
        <span id="event">{@words.event}</span>
        <span id="advice" class={@words.shape.name}>{@words.advice}</span>
      </p>
      <button id="rotate" class="primary" disabled={not is_active} on.click={mode.apply(:rotate)}>
        <Icon name={icons.refresh_cw}/>
        "Rotate"
        <span class="wide-only" aria-hidden="true"><KeyCaps keys="space"/></span>
      </button>
      <button disabled={not is_active} on.click={mode.apply(:roll_on)}>
        <Icon name={icons.chevrons_down}/>
        "Roll on"
        <span class="wide-only" aria-hidden="true"><KeyCaps keys="down"/></span>
      </button>
      if not round.is_timed {
        <button
          class="icon"
          aria-label="Undo"
          data-tip="Undo (U)"
          disabled={not can_undo}
          on.click={mode.apply(:undo)}
        >
          <Icon name={icons.undo_2}/>
        </button>
      }
      extra_button()
    </div>
  </section>
}

// With no clock, a finger may be starting to scroll or zoom, so it doesn't press until it lifts. If
// the browser takes it over, no pointerup comes.
fn may_scroll(pointer: PointerEvent, round: Round) -> Bool {
  (pointer.touch or pointer.pen) and not round.is_timed
}

pub view Figure(id: HtmlName, label: Str, children: view()) {
  <div><dt>{label}</dt><dd id={id}>children()</dd></div>
}

view Waiting(numbers: List<Int>, all_numbers: [Int]) {
  if numbers.is_empty() { return }

  // In any game, the last five all show. No puzzle has more waiting, so each can be planned whole.
  shown = if numbers.size <= 5 { numbers.size } else { 3 }

  <div class="waiting">
    <dt>"Next"</dt>
    for number in numbers[..shown] {
      <dd>
        <svg viewBox="-22 -30 44 54">
          <Fruit
            number={number}
            all_numbers={all_numbers}
            at={Point { x: 0.0, y: 0.0 }}
            radius={20.0}
          />
        </svg>
      </dd>
    }
  </div>
}
