import ./board { Board }
import ./game
import ./notebook { Notebook }
import ./picker { Picker }

view Page() {
  <div class="page {game.case.dog.name}">
    <header>
      <hgroup>
        <h1>"Where the Dog Went"</h1>
        <p>"Did the cake fall before the bath, or after?"</p>
      </hgroup>
      <Picker/>
    </header>
    <main>
      <div class="frame"><Board/></div>
      <Notebook/>
    </main>
  </div>
}
