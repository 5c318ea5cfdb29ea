// The picture, with the figures and the controls that go round it.
import icons { Icon }
import locale
import extra/zoomable/buttons
import ../layout/scene { Mode }
import ../layout/stage { most_zoom }
import ../state/explorer
import ../state/handling
import ../state/headcount
import ../state/record
import ../state/timeline
import ./hillside { Hillside }
import ./verdict { Verdict }
import ./wording

pub view Theater() {
  <section class="theater" aria-label="The snowball">
    <Modes/>
    <div id="picture" class="picture">
      <Hillside/>
      <Tally/>
      if explorer.mode == :whole
          and timeline.shown is some(stop)
          and handling.magnification == 1.0 {
        if timeline.is_at_end { <Verdict/> }
        <p class="news"><wording.Apart pieces={wording.news(explorer.ball, stop)}/></p>
      }
    </div>
    <Timeline/>
  </section>
}

view Modes() {
  <div class="modes segmented" role="group" aria-label="View">
    <ModeButton mode={:whole}><Icon name={icons.mountain_snow}/>"Roll"</ModeButton>
    <ModeButton mode={:sliced}><Icon name={icons.slice}/>"Slice"</ModeButton>
    <ModeButton mode={:lumpy}><Icon name={icons.bubbles}/>"Lumps"</ModeButton>
  </div>
}

view ModeButton(mode: Mode, children: view()) {
  <button aria-pressed={explorer.mode == mode} on.click={explorer.show(mode)}>children()</button>
}

view Tally() {
  date = timeline.date else return

  <div class="tally">
    <p class="date">{locale.date(date)}</p>
    <p><strong>"{explorer.packed.size}"</strong>" in the ball"</p>
    <StillSinging among={explorer.packed}/>
    if not explorer.ball.lifted.is_empty() {
      <p class="melted">"{explorer.melted.size} melted"</p>
      <StillSinging among={explorer.melted}/>
    }
  </div>
}

view StillSinging(among: [Size]) {
  if record.has_leaving_dates {
    <p class="singing">"{headcount.census.still_singing(among)} still singing"</p>
  }
}

view Timeline() {
  date = timeline.date else return

  <div class="timeline">
    <button disabled={timeline.last_stop == 0} on.click={timeline.roll_or_pause()}>
      if timeline.is_rolling {
        <Icon name={icons.pause}/>"Pause"
      } else if timeline.is_at_end {
        <Icon name={icons.rotate_ccw}/>"Replay"
      } else {
        <Icon name={icons.play}/>"Play"
      }
    </button>
    <input
      type="range"
      aria-label="Date"
      aria-valuetext={locale.date(date)}
      min="0"
      max={timeline.last_stop}
      value={timeline.stop}
      on.input={timeline.go_to(value)}
    />
    <button
      class="ghost icon"
      aria-label="Skip to the end"
      disabled={timeline.is_at_end}
      on.click={timeline.go_to_end()}
    >
      <Icon name={icons.skip_forward}/>
    </button>
    <div class="zoom">
      <buttons.Buttons
        can_zoom_in={handling.magnification < most_zoom}
        can_zoom_out={handling.magnification > 1.0}
        on.zoom={handling.zoom_by(value)}
      />
    </div>
  </div>
}
