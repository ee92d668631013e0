import site
import widgets/dialog
import ./reader
import ./views/book { Book }
import ./views/finale { Finale }
import ./views/night { Night }
import ./views/progress { Progress }
import ./views/scene { Scene }
import ./views/welcome { Welcome }
import ./walk

const config = site.Config { base: "./" }

view Page() {
  <div class="night dark">
    <div class="picture">
      <Scene exchange={walk.desk?.exchange}/>
      if walk.desk is some(desk) and desk.exchange.ending is none {
        <Progress exchange={desk.exchange}/>
      }
    </div>
    <main>
      if walk.desk is some(desk) {
        if desk.exchange.ending is some(ending) {
          <Finale exchange={desk.exchange} ending={ending}/>
        } else {
          <Night key={(desk.exchange.seed, desk.exchange.night())} desk={desk}/>
        }
      } else {
        <Welcome/>
      }
    </main>
    if reader.reading is some(reading) { <Book reading={reading}/> }
    <dialog.ConfirmDialog/>
  </div>
}
