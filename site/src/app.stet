view Page() {
  <main class="flow narrow"><h1>"Poems Left at the Waterfall"</h1></main>
}
