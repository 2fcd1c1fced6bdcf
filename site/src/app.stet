import widgets/tooltips { Tooltips }
import ./board { Board }
import ./game
import ./keys
import ./legend { Legend }
import ./notebook { Notebook }
import ./picker { Picker }
import ./scrolling

view Page() {
  <div
    class="page {game.case.dog.name}"
    style.min-height="{scrolling.least_height}px"
    on.keydown={keys.press(event)}
  >
    <header>
      <hgroup>
        <h1>"Where the Dog Went"</h1>
        <p>"Did the cake fall before the bath, or after?"</p>
      </hgroup>
      <div class="beside">
        <Picker/>
        <p class="costs">"Hints and rejected routes cost bones."</p>
      </div>
    </header>
    <main>
      <div class="frame" id="frame"><Board/></div>
      <Notebook/>
      <Legend/>
    </main>
    <Tooltips/>
  </div>
}
