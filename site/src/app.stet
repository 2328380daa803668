// A festival entry form that keeps a short film from spending its premiere by accident.
import icons { Icon }
import site
import widgets/dialog
import widgets/tabs
import widgets/toasts
import widgets/tooltips
import ./parts/next_edition
import ./parts/pack_actions
import ./parts/unread_offers { UnreadOffers }
import ./screens/dates { Dates }
import ./screens/entries { Entries }
import ./screens/festivals { Festivals }
import ./screens/film_screen { FilmScreen }
import ./screens/season_screen { SeasonScreen }
import ./sections { Section }
import ./state
import ./unread_saves

const config = site.Config { base: "./" }

// Whichever button leads there, the pack is only replaced after the check that asks her.
claim before state.replace_pack(_) { pack_actions.may_replace returned true }

// A save that couldn't be read is only erased once she has agreed.
claim before unread_saves.dismiss(_) { dialog.confirm returned true }

// No festival moves on without the check that asks her about a pending entry.
claim before state.enter_next_edition(seen) { next_edition.may_move_on(seen.was) returned true }

view Page() {
  <div class="app">
    <Masthead/>
    <main>
      if state.is_unreadable {
        <p class="alert danger" role="alert">
          "The pack that was saved here couldn’t be read, so this is the example. You can open a backup under Film."
        </p>
      }
      <UnreadOffers/>
      if state.is_example { <ExampleNotice/> }
      <tabs.Panel id="sections" class="screen">
        match sections.current {
          :season => <SeasonScreen/>
          :film => <FilmScreen/>
          :festivals => <Festivals/>
          :dates => <Dates/>
          :entries => <Entries/>
        }
      </tabs.Panel>
    </main>
    <dialog.ConfirmDialog/>
    <toasts.ToastList/>
    <tooltips.Tooltips/>
  </div>
}

view Masthead() {
  <header id="top" class="masthead">
    <span class="wordmark"><Icon name={icons.clapperboard}/>"Entry Pack"</span>
    <tabs.Tabs
      id="sections"
      aria-label="Sections"
      items={Section.all}
      selected={sections.current}
      on.select={sections.show(value)}
    >
      view label(section) { {section.label} }
    </tabs.Tabs>
    <div class="tools">
      <button
        class="ghost icon"
        aria-label="Undo"
        data-tip="Undo"
        disabled={not state.can_undo}
        on.click={state.undo_change()}
      >
        <Icon name={icons.undo_2}/>
      </button>
      <button
        class="ghost icon"
        aria-label="Redo"
        data-tip="Redo"
        disabled={not state.can_redo}
        on.click={state.redo_change()}
      >
        <Icon name={icons.redo_2}/>
      </button>
    </div>
  </header>
}

view ExampleNotice() {
  <aside class="example">
    <p>"This is an example film. Try anything on it, or begin with your own."</p>
    <button class="small ghost" on.click={state.keep_example()}>"Keep this pack"</button>
    <button class="small primary" on.click={pack_actions.start_new_film()}>
      "Start with my film"
    </button>
  </aside>
}
