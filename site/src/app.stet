import ./geometry/patterns { Pattern }
import ./studio
import ./views/transport { Transport }
import ./views/window { RoundWindow }

view Page() {
  <main class="nave dark">
    <header>
      <h1>"Stained Glass " <span>"Without Unisons"</span></h1>
      <p>"Every color is a note, and panes that share an edge never have the same one."</p>
    </header>
    <div class="stage">
      <RoundWindow/>
    </div>
    <div class="bench">
      <Transport/>
      <section aria-label="Start from">
        <h2>"Start from"</h2>
        <div class="choices">
          for pattern in Pattern.all {
            <button on.click={studio.start_from(pattern)}>{pattern.label}</button>
          }
        </div>
      </section>
    </div>
  </main>
}
