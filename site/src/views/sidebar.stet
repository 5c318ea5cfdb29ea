// The panels beside the picture.
import ../state/selection
import ./guide { Guide }
import ./profile { Profile }
import ./ranking { Ranking }

pub view Sidebar() {
  <aside>
    <div class="panel" tabindex="-1">
      if selection.chosen is some(person) { <Profile person={person}/> } else { <Guide/> }
    </div>
    <div class="panel lists"><Ranking/></div>
  </aside>
}
