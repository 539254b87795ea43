import icons { Icon }

import ./views/findings { Findings }

view Page() {
  <div class="page">
    <header class="masthead">
      <h1><Icon name={icons.wheat}/>"Worth the Trip to Market"</h1>
    </header>
    <main><Findings/></main>
  </div>
}
