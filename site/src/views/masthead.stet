// The page's name, the book's, and a tab for each screen.
import widgets/shortcuts { KeyCaps }
import widgets/tabs { Tabs }
import ../state/actions { Action }
import ../state/commands
import ../state/job
import ../state/pdf_pages
import ../state/screen { Screen }

table opener(tab: Screen) -> Action {
  :desk     => :show_desk
  :pairings => :show_pairings
  :texts    => :show_texts
  :sheet    => :show_sheet
  :pages    => :show_pages
}

pub view Masthead() {
  <header class="masthead">
    <h1><s>"Reads"</s> " " <em>"Should read"</em></h1>
    <p>{job.texts.title}</p>
    <Tabs
      id="screens"
      aria-label="Screens"
      items={Screen.all.filter(tab => tab != :pages or pdf_pages.is_open or screen.showing == tab)}
      selected={screen.showing}
      on.select={commands.run(opener(value))}
    >
      view label(tab) { "{tab.label} " <KeyCaps keys={opener(tab).keys}/> }
    </Tabs>
  </header>
}
