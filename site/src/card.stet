// The card beside the bowl, with its name, the score and what to do next.
import icons { Icon }
import ./commands
import ./link
import ./on_view { Controls }
import ./pieces
import ./play
import ./souvenir
import ./tries
import ./words

pub view Card() {
  <section class="card-of-bowl">
    if words.piece_warning(pieces.unsaved.pieces) is some(warning) {
      <p class="alert danger" role="alert">{warning}</p>
    }
    if words.save_warning(tries.refused) is some(warning) {
      <p class="alert danger" role="alert">{warning}</p>
    }
    <h2>{play.bowl.title()}</h2>
    <p class="note">{play.bowl.note()}</p>
    <dl class="tally">
      <div>
        <dt>"Flowers on their own"</dt>
        <dd>"{on_view.report.alone_count} " <small>"of {play.game.hearts.size}"</small></dd>
      </div>
      <div>
        <dt>"Cracks"</dt>
        <dd>
          "{on_view.report.crack_count} "
          <small>"({play.game.design.fewest_cracks()} is flawless)"</small>
        </dd>
      </div>
    </dl>
    <p class="advice" role="status">{on_view.report.advice}</p>
    <Buttons controls={on_view.report.controls}/>
    for hint in on_view.report.hints { <p class="hint">{hint}</p> }
  </section>
}

// A button that's in two sets is drawn once, so that it keeps the focus when the set changes.
view Buttons(controls: Controls) {
  <div class="row">
    if controls is :finished(_) {
      <button class="primary" on.click={commands.run(:next_bowl)}>
        "Next bowl"<Icon name={icons.arrow_right}/>
      </button>
    } else {
      <button disabled={not play.can_undo} on.click={commands.run(:undo)}>
        <Icon name={icons.undo_2}/>"Undo"
      </button>
    }
    <button disabled={not play.can_start_over} on.click={commands.run(:start_over)}>
      <Icon name={icons.flame}/>"Start over"
    </button>
    match controls {
      :watching => <button disabled={not play.can_take_over} on.click={commands.run(:take_over)}>
        <Icon name={icons.hand}/>"Take over"
      </button>
      :finished(piece) => <button aria-label="Save a picture" on.click={souvenir.save(piece)}>
        <Icon name={icons.download}/>"Picture"
      </button>
      :playing => {}
    }
  </div>
  <div class="row">
    if controls is :watching {
      <button class="primary" on.click={commands.run(:back)}>
        <Icon name={icons.arrow_left}/>"Back"
      </button>
    } else {
      <button disabled={not play.can_watch} on.click={commands.run(:show_me)}>
        <Icon name={icons.eye}/>"Show me"
      </button>
    }
    <button on.click={commands.run(:new_bowl)}><Icon name={icons.plus}/>"New bowl"</button>
    if play.bowl is :kiln(_) {
      <button on.click={link.copy_link()}><Icon name={icons.link}/>"Copy link"</button>
    }
  </div>
}
