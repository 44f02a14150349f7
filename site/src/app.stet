import ./views/board { Board }
import ./views/figures { Figures }

view Page() {
  <div class="app">
    <header>
      <h1><img src="/icon.svg" alt=""/>"Module Tangle Matrix"</h1>
      <Figures/>
    </header>
    <main><Board/></main>
  </div>
}
