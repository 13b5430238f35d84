// The Impatient Carillon: play a bell tune in few strikes, by letting a pinned drum ring the rest.
import ./views/play { Play }

view Page() {
  <div class="page dark">
    <header class="masthead"><h1>"The Impatient Carillon"</h1></header>
    <Play/>
  </div>
}
