import widgets/tooltips { Tooltips }
import ./board { Board }
import ./game
import ./keys
import ./legend { Legend }
import ./notebook { Notebook }
import ./picker { Picker }
import ./screen
import ./scrolling

view Page() {
  <div
    class="page {game.case.dog.name}"
    class.stacked={screen.is_stacked}
    class.turned={screen.is_turned}
    style.min-height="{scrolling.least_height}px"
    on.keydown={keys.press(event)}
  >
    <main>
      <div class="first-screen">
        <header>
          <hgroup>
            <h1>"Where the Dog Went"</h1>
            <p>"Did the cake fall before the bath, or after?"</p>
          </hgroup>
          <div class="beside">
            <Picker/>
            <p class="costs">"Hints and rejected routes cost bones."</p>
          </div>
        </header>
        <div class="room"><div class="frame" id="frame"><Board/></div></div>
      </div>
      <Notebook/>
      <Legend/>
    </main>
    <Tooltips/>
  </div>
}
