// How to play.
import browser
import widgets/dialog
import widgets/shortcuts
import ./commands
import ./paint/colors { palette_of }
import ./paint/stalls { paint_stalling_sample }
import ./paint/stress { color_for }
import ./play
import ./rules/tension { toughness }

pub view Help(on.close) {
  <dialog.Dialog class="help" aria-label="How to play" on.close={on.close()}>
    // The browser scrolls to whatever has the focus, so that starts at the top.
    <h2 tabindex="-1" autofocus>"How to play"</h2>
    <p>
      "A glaze shrinks as it cools, and that tension is what lets a crack run. Crack it until no unbroken glaze joins any two flowers."
    </p>
    <ul>
      <li>
        <strong>"Press to start a crack"</strong>
        " at the arrow, and lead its tip with the pointer or your finger. The first starts at the rim, and each later one branches from a line."
      </li>
      <li>
        <strong>"It feeds on tension."</strong>
        " It races through deep color, and crawls through pale."
      </li>
      <li>
        <strong>"It stalls in dotted glaze,"</strong>
        " which has a red outline, and at a flower."
      </li>
      <li>
        <strong>"It drains the glaze beside it."</strong>
        " What's left runs along the fine strokes, so a later crack is bent to meet it squarely, and may stall if it runs across them."
      </li>
      <li>
        <strong>"It never crosses a line."</strong>
        " It ends there, or at the rim, and you branch again."
      </li>
    </ul>
    <Legend/>
    <p>
      <strong>"Show me"</strong>
      " plays a flawless way from bare glaze: press at each gold number, and lead to its ring. A crowded number stands aside, with a line to its place. Your own cracks wait until you go back."
    </p>
    <p>
      <strong>"Take over"</strong>
      " makes the cracks that Show me has ended your own, and you carry on from there. If you have cracks of your own, it asks before it replaces them, and Undo can bring them back until you reload. The crack that finishes the bowl is always left to you."
    </p>
    <p>
      <strong>"New bowl"</strong>
      " opens the kiln. The same grade and number always fire the same bowl, so you can send its link to a friend. A kiln bowl joins the kiln shelf with its first crack, and stays until you give it away. There's room for twelve."
    </p>
    <p class="keys">"With a keyboard, the arrow keys aim and steer, and Space starts a crack."</p>
    <shortcuts.Sheet commands={commands.listed}/>
    <button class="primary" on.click={on.close()}>"Back to the bowl"</button>
  </dialog.Dialog>
}

// The colors of this bowl's glaze, from no tension to the most.
view Legend() {
  <figure class="legend">
    <canvas width="1024" height="40" on.mount={paint_legend(element)}></canvas>
    <figcaption>
      <span>"Dotted: it stalls"</span>
      <span>"Pale: it crawls"</span>
      <span>"Deep: it races"</span>
    </figcaption>
  </figure>
}

fn paint_legend(canvas: HTMLCanvasElement) {
  pen = canvas.get_context("2d") else return
  for level in 0..256 {
    pen.fill_style = color_for(F64(level), palette_of(play.bowl.finish())).css()
    pen.fill_rect(4 * level, 0, 4, 40)
  }

  // A cell of the bowl is as wide as two levels here.
  pen.scale(8, 8)
  paint_stalling_sample(pen, F64(toughness) / 2.0, 5.0)
}
