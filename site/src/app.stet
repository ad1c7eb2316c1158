import ./play
import ./stage { Stage }

view Page() {
  <main class="dark studio">
    <header>
      <h1>"Steer the Crack"</h1>
      <p>"Give every flower an island of its own."</p>
    </header>
    <div class="stage"><Stage/></div>
    <section class="card-of-bowl">
      <h2>{play.bowl.title}</h2>
      <p class="note">{play.bowl.note()}</p>
    </section>
  </main>
}
