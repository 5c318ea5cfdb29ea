// The panels beside the picture.
import widgets/tabs
import ../rules/census { Counting }
import ../state/headcount
import ../state/record
import ../state/selection
import ./flags { Flags }
import ./guide { Guide }
import ./outline { Outline }
import ./profile { Profile }
import ./ranking { Ranking }

table Topic | title: Str {
  ranking   | "Most missed"
  outline   | "Nesting"
  flags     | "Flagged"
}

pub view Sidebar() {
  var topic = Topic.ranking

  <aside>
    if record.has_leaving_dates { <CountChoice/> }
    <div id="story" class="panel" tabindex="-1">
      if selection.chosen is some(person) { <Profile person={person}/> } else { <Guide/> }
    </div>
    <div class="panel lists">
      <tabs.Tabs
        id="lists"
        aria-label="Lists"
        items={Topic.all}
        selected={@topic}
        on.select={@topic = value}
      >
        view label(tab) {
          if tab == :flags { "{tab.title} ({record.network.flags.size})" } else { {tab.title} }
        }
      </tabs.Tabs>
      <tabs.Panel id="lists" class="listing">
        match @topic {
          :ranking => <Ranking/>
          :outline => <Outline/>
          :flags => <Flags/>
        }
      </tabs.Panel>
    </div>
  </aside>
}

view CountChoice() {
  <div class="counting">
    <span class="muted">"Count"</span>
    <div class="segmented" role="group" aria-label="What to count">
      <CountButton counting={:still_singing}>"Still singing"</CountButton>
      <CountButton counting={:everyone}>"Everyone"</CountButton>
    </div>
  </div>
}

view CountButton(counting: Counting, children: view()) {
  <button aria-pressed={headcount.counting == counting} on.click={headcount.count(counting)}>
    children()
  </button>
}
