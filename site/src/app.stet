import ./card { Card }
import ./commands
import ./hand
import ./shelf { Shelf }
import ./stage { Stage }

view Page() {
  <main
    class="dark studio"
    on.keydown={
      hand.hold_key(event)
      commands.hear(event)
    }
    on.keyup={hand.release_key(event)}
  >
    <header>
      <h1>"Steer the Crack"</h1>
      <p>"Give every flower an island of its own."</p>
    </header>
    <div class="stage" class.keyed={hand.is_using_keys}><Stage/></div>
    <Card/>
    <Shelf/>
  </main>
}
