import icons { Icon }
import site
import widgets/toasts
import widgets/tooltips
import ./views/read_screen { ReadScreen }

const config = site.Config { base: "./" }

view Page() {
  <div class="shell">
    <header>
      <a class="brand" href="?"><Icon name={icons.map}/>"The Unfolding Glossary"</a>
    </header>
    <ReadScreen/>
    <toasts.ToastList/>
    <tooltips.Tooltips/>
  </div>
}
