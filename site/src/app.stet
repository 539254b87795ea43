import icons { Icon }
import widgets/dialog
import widgets/tabs
import widgets/toasts
import widgets/tooltips

import ./state/saved
import ./state/screen { Screen }
import ./state/shown
import ./state/study
import ./state/undo
import ./views/findings { Findings }
import ./views/notices { NoQuotes, NoWeights, SampleBadge, UnreadSurveys, Unstored }
import ./views/quotes { Quotes }
import ./views/setup { Setup }

view Page() {
  <div class="page" on.pointerdown={shown.follow_press()}>
    <Masthead/>
    <main>
      <UnreadSurveys/>
      <tabs.Panel id="screens">
        match (screen.current, study.home?.name) {
          (:quotes, _) => <Quotes/>
          (:setup, some(home)) => <Setup home={home}/>
          (:findings, some(home)) if study.span is not none => <Findings home={home}/>
          (:findings, some(home)) if saved.survey.count_quotes() > 0 => <NoWeights home={home}/>
          else => <NoQuotes/>
        }
      </tabs.Panel>
      <Unstored/>
    </main>
    <dialog.ConfirmDialog/>
    <toasts.ToastList/>
    <tooltips.Tooltips/>
  </div>
}

view Masthead() {
  <header class="masthead">
    <h1><Icon name={icons.wheat}/>"Worth the Trip to Market"</h1>
    <tabs.Tabs
      id="screens"
      aria-label="Screens"
      items={Screen.all}
      selected={screen.current}
      on.select={screen.open(value)}
    >
      view label(item) { {item.label} }
    </tabs.Tabs>
    <div class="row end">
      <SampleBadge/>
      <button
        class="icon ghost"
        aria-label="Undo"
        data-tip="Undo a change to the data"
        disabled={not undo.can_undo}
        on.click={undo.undo_edit()}
      >
        <Icon name={icons.undo_2}/>
      </button>
      <button
        class="icon ghost"
        aria-label="Redo"
        data-tip="Redo it"
        disabled={not undo.can_redo}
        on.click={undo.redo_edit()}
      >
        <Icon name={icons.redo_2}/>
      </button>
    </div>
  </header>
}
