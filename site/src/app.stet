import site
import ./views/scene { Scene }

const config = site.Config { base: "./" }

view Page() {
  <div class="night dark">
    <div class="picture"><Scene/></div>
    <main><h1>"Poems Left at the Waterfall"</h1></main>
  </div>
}
