view Page() {
  <main class="flow"><h1>"Billiards in Any Oval"</h1></main>
}
