import ./drawing/scene { Scene }

view Page() {
  <main class="dark">
    <header>
      <h1>"The Nodding Carriage"</h1>
    </header>
    <Scene/>
  </main>
}
