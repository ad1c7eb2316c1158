import ./card { Card }
import ./stage { Stage }

view Page() {
  <main class="dark studio">
    <header>
      <h1>"Steer the Crack"</h1>
      <p>"Give every flower an island of its own."</p>
    </header>
    <div class="stage"><Stage/></div>
    <Card/>
  </main>
}
