// A festival entry form that keeps a short film from spending its premiere by accident.
import icons { Icon }
import site
import widgets/tooltips
import ./screens/overview { Overview }

const config = site.Config { base: "./" }

view Page() {
  <div class="app">
    <header class="masthead">
      <span class="wordmark"><Icon name={icons.clapperboard}/>"Entry Pack"</span>
    </header>
    <main><Overview/></main>
    <tooltips.Tooltips/>
  </div>
}
