// The panels beside the picture.
import ./guide { Guide }
import ./ranking { Ranking }

pub view Sidebar() {
  <aside>
    <div class="panel"><Guide/></div>
    <div class="panel lists"><Ranking/></div>
  </aside>
}
