import ./welcome { Welcome }

view Page() {
  <main class="page"><Welcome/></main>
}
