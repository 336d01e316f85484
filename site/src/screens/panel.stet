// The cards beside the main game.
import icons { Icon }
import ../picture/portrait { Portrait }
import ../rules/balanced { Balanced }
import ../rules/comparison { rival_score }
import ../rules/crops { Crop }
import ../rules/working
import ../state/arcade
import ../state/next_number
import ../state/own_numbers
import ../state/records
import ../state/setup

pub view Setup() {
  <section class="tile" aria-label="Crops">
    <h2>"Choose a crop"</h2>
    for crop in Crop.all {
      best = records.best_score(crop)
      <button
        id={crop.name}
        class="plain choice"
        aria-pressed={setup.choice == :grown(crop)}
        on.click={setup.choose(:grown(crop))}
      >
        <strong>{crop.title}</strong>
        if best > 0 { <span class="record">"Best {best}"</span> }
        <small>{crop.description}</small>
      </button>
    }
    <button
      id="own"
      class="plain choice"
      aria-pressed={setup.choice == :own}
      on.click={setup.choose(:own)}
    >
      <strong>"Your numbers"</strong>
      <small>"Type an exercise, and work through it."</small>
    </button>
    if setup.choice == :own { <NumberBox/> }
    <label>
      <input
        type="checkbox"
        role="switch"
        checked={setup.is_practice}
        on.change={setup.set_practice(checked)}
      />
      "Practice with no clock"
    </label>
  </section>
}

view NumberBox() {
  live is_refused = own_numbers.list is :refused(_)

  <textarea
    id="numbers"
    rows="2"
    placeholder="10, 20, 30, 40, 50, 25"
    aria-label="Numbers, in the order that they fall"
    aria-describedby="list-status"
    aria-invalid={@is_refused}
    value={own_numbers.text}
    on.input={own_numbers.set_text(value)}
  ></textarea>
  <p id="list-status" role="status" class.refused={@is_refused}>
    match own_numbers.list {
      :good(numbers) => "These {numbers.size} numbers will fall in this order."
      :refused(flaw) => "{flaw.message()}"
    }
  </p>
  <div class="row">
    <button disabled={@is_refused} on.click={own_numbers.copy_link()}>
      <Icon name={icons.link}/>"Copy link"
    </button>
    <p id="copy-notice" role="status">{own_numbers.copy_notice}</p>
  </div>
}

pub view Rival() {
  live game = arcade.round.game
  live fallen: List<Int> = @game.fallen()
  live rival = Balanced(@fallen)
  live lasted = rival_score(@fallen, @game.floor)

  <section id="rival" class="tile">
    <h2>"Your rival"</h2>
    if @lasted < @fallen.size {
      <p class="out">"It's out! It lasted for {@lasted} fruit."</p>
    }
    if working.steps(@fallen).last() is some(step) { <p class="working">{step.line()}</p> }
    <Portrait tree={@rival.tree} all_numbers={@game.numbers} floor={@game.floor}/>
    <p class="muted">
      "This tree gets the same numbers, and balances itself. It's {@rival.tree.depth()} deep."
    </p>
  </section>
}

pub view NextNumber() {
  live is_idle = arcade.phase != :playing

  <form id="adder" class="tile" on.submit={next_number.submit()}>
    <div class="entry">
      <label for="next-number">"Next number"</label>
      <input
        id="next-number"
        inputmode="numeric"
        autocomplete="off"
        placeholder="0–999"
        aria-describedby="next-status"
        aria-invalid={next_number.message is not none}
        disabled={@is_idle}
        value={next_number.text}
        on.input={next_number.set_text(value)}
      />
      <button disabled={@is_idle}>"Add"</button>
    </div>
    <p id="next-status" role="status">{next_number.message else ""}</p>
  </form>
}

pub view Legend() {
  <ul class="legend">
    <li><i class="leaning"></i>"Rotate here to shorten a branch, or to save the falling fruit."</li>
    <li><i class="elbow"></i>"Rotate here to straighten a kink."</li>
    <li><i class="bud"></i>"The fruit will attach here."</li>
    <li><i class="doomed"></i>"It will touch the floor. Do something!"</li>
  </ul>
}
