view Page() {
  <main class="flow narrow"><h1>"Where the Dog Went"</h1></main>
}
