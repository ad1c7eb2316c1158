// The card beside the bowl, with its name, the score and what to do next.
import icons { Icon }
import ./commands
import ./link
import ./orders
import ./paint/marks { marks_for }
import ./pieces
import ./play
import ./souvenir
import ./tries
import ./watch
import ./words

pub view Card() {
  live alone_count = if watch.demo is some(demo) {
    demo.game.alone_count()
  } else {
    play.alone_count
  }

  live crack_count = if watch.demo is some(demo) {
    demo.game.glaze.crack_count
  } else {
    play.crack_count
  }

  live advice = if orders.in_kiln is some(label) {
    "Firing {label.title()}…"
  } else if watch.demo is some(demo) {
    words.commentary(demo)
  } else if play.on_display is some(piece) {
    words.verdict(piece)
  } else {
    words.advice(play.game)
  }

  <section class="card-of-bowl">
    if words.piece_warning(pieces.unsaved.pieces) is some(warning) {
      <p class="alert danger" role="alert">{warning}</p>
    }
    if words.save_warning(tries.refused) is some(warning) {
      <p class="alert danger" role="alert">{warning}</p>
    }
    <h2>{play.bowl.title()}</h2>
    <p class="note">{play.bowl.note()}</p>
    <dl class="tally">
      <div>
        <dt>"Flowers on their own"</dt>
        <dd>"{@alone_count} " <small>"of {play.game.hearts.size}"</small></dd>
      </div>
      <div>
        <dt>"Cracks"</dt>
        <dd>
          "{@crack_count} "
          <small>"({play.game.design.fewest_cracks()} is flawless)"</small>
        </dd>
      </div>
    </dl>
    <p class="advice" role="status">{@advice}</p>
    <div class="row">
      if play.phase == :finished and not watch.is_on {
        <button class="primary" on.click={commands.run(:next_bowl)}>
          "Next bowl"<Icon name={icons.arrow_right}/>
        </button>
      } else {
        <button disabled={not play.can_undo} on.click={commands.run(:undo)}>
          <Icon name={icons.undo_2}/>"Undo"
        </button>
      }
      <button disabled={not play.can_start_over} on.click={commands.run(:start_over)}>
        <Icon name={icons.flame}/>"Start over"
      </button>
      if watch.is_on {
        <button disabled={not play.can_take_over} on.click={commands.run(:take_over)}>
          <Icon name={icons.hand}/>"Take over"
        </button>
      } else if play.on_display is some(piece) {
        <button aria-label="Save a picture" on.click={souvenir.save(piece)}>
          <Icon name={icons.download}/>"Picture"
        </button>
      }
    </div>
    <div class="row">
      if watch.is_on {
        <button class="primary" on.click={commands.run(:back)}>
          <Icon name={icons.arrow_left}/>"Back"
        </button>
      } else {
        <button disabled={not play.can_watch} on.click={commands.run(:show_me)}>
          <Icon name={icons.eye}/>"Show me"
        </button>
      }
      <button on.click={commands.run(:new_bowl)}><Icon name={icons.plus}/>"New bowl"</button>
      if play.bowl is :kiln(_) {
        <button on.click={link.copy_link()}><Icon name={icons.link}/>"Copy link"</button>
      }
    </div>
    if watch.demo is some(demo) and demo.stroke() is none {
      if marks_for(demo.way).any(mark => mark.stands_aside()) {
        <p class="hint">"Where a number stands aside, its place is at the end of its line."</p>
      }
      <p class="hint">"If you take over now, the last crack is left to you."</p>
    }
  </section>
}
