import icons { Icon }
import site
import widgets/tooltips
import ./views/board { Board }

const config = site.Config { base: "./" }

view Page() {
  <div>
    <header class="masthead">
      <h1><Icon name={icons.scale}/>"Law Clinic Case Teams"</h1>
    </header>
    <main><div class="screen"><Board/></div></main>
    <tooltips.Tooltips/>
  </div>
}
