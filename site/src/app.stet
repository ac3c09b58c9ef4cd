import ./board { Board }
import ./masthead { Masthead }

view Page() {
  <div class="page">
    <Masthead/>
    <main>
      <Board/>
    </main>
  </div>
}
