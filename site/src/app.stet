import site
import ./views/stage { Stage }

const config = site.Config { base: "./" }

view Page() {
  <div class="page dark">
    <header class="masthead">
      <h1>"Small villages " <em>"win everything"</em></h1>
    </header>
    <main>
      <figure class="stage"><Stage/></figure>
    </main>
  </div>
}
