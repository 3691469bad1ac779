// The drawing of both descriptions.
import extra/zoomable { Zoom, Zoomable }
import ../desk
import ../rules/course { degree }
import ../rules/outline { Outline }
import ../rules/source { Source }
import ./frame { Frame }
import ./legend { Legend }
import ./movable { Movable }
import ./plan_building { Dimensions, Footprint }
import ./plan_ground { GroundFill }
import ./plan_parts {
  GapLine, HeldCorners, KindLabels, LineLabels, NorthArrow, OutlineAndCorners, ScaleBar,
}
import ./plan_strips { StripFills, StripTags }

const swing_ms = 600.0

var shows_own_north = false

// How much of the deed's turn is drawn, from none of it to all of it.
var turned_share = 1.0

live drawn_turn = (F64(desk.overlay?.turn else 0) * @turned_share).round().to_int_clamped()

// Every frame of the swing is the same rigid outline, turned about the corner that's held, or
// midway between two.
live drawn_deed = match desk.overlay {
  some(overlay) => overlay.guide.lay(desk.deed.outline, overlay.survey, @drawn_turn)
  none => desk.deed.outline
}

// What was measured from the aligned deed would be out of place on one that's turned back.
live is_aligned = @drawn_turn == (desk.overlay?.turn else 0)
live strips = if @is_aligned { desk.differences?.strips else [] } else { [] }

// It's fitted to where the building was last dropped, so that the ground stays still under a drag.
live resting_corners = desk.lot.building?.footprint(desk.survey.outline) else []
live frame = Frame.around(@drawn_deed.points + desk.survey.outline.points + @resting_corners)

live is_blank = desk.deed.calls.is_empty() and desk.survey.calls.is_empty()

action show_own_north(is_shown: Bool) {
  restart if running

  @shows_own_north = is_shown
  (from, to) = (@turned_share, if is_shown { 0.0 } else { 1.0 })
  if not Window.matches_media("(prefers-reduced-motion: reduce)") {
    start = await Window.next_frame()
    loop {
      time = (await Window.next_frame() - start) / swing_ms
      if time >= 1.0 { break }
      @turned_share = from + (to - from) * time * time * (3.0 - 2.0 * time)
    }
  }

  @turned_share = to
}

pub view Plan() {
  var zoom = Zoom.new()

  // Paper gets the whole plan, aligned, so that no gap or strip is left off it.
  task reset_for_printing {
    loop {
      await Window.wait_for(["beforeprint"])
      show_own_north.stop()
      @shows_own_north = false
      @turned_share = 1.0
      @zoom = Zoom.new()
    }
  }

  <figure class="plan">
    <Zoomable label="Plan of the lot" zoom={edit @zoom} most={16.0} fills={true}>
      <svg
        id="drawing"
        viewBox="0 0 {frame.width} {frame.height}"
        role="group"
        aria-label="Both outlines"
        style.--zoom={@zoom.scale}
      >
        if @is_aligned and desk.ground is some(ground) {
          <GroundFill frame={@frame} ground={ground}/>
        }
        <StripFills frame={@frame} strips={@strips}/>
        <Drawn source={:survey} outline={desk.survey.outline} other={@drawn_deed}/>
        <Drawn source={:deed} outline={@drawn_deed} other={desk.survey.outline}/>
        if desk.overlay is some(overlay) {
          <HeldCorners frame={@frame} survey={overlay.survey} held={overlay.held}/>
        }
        <KindLabels
          frame={@frame}
          survey={desk.survey.outline}
          kinds={desk.kinds}
          deed={@drawn_deed}
        />
        if desk.footprint is some(corners) {
          <Movable frame={@frame} drawing="#drawing">
            <Footprint frame={@frame} corners={corners} review={desk.review}/>
          </Movable>
        }
        <StripTags frame={@frame} strips={@strips}/>
        if @is_aligned and desk.review is some(review) {
          <Dimensions frame={@frame} review={review}/>
        }
        // The gaps are drawn over the rest, so that nothing can hide one.
        <Gap source={:survey} outline={desk.survey.outline}/>
        <Gap source={:deed} outline={@drawn_deed}/>
        if @drawn_turn != 0 {
          <NorthArrow source={:deed} degrees={F64(@drawn_turn) / F64(degree)}/>
        }
        <NorthArrow source={:survey} degrees={0.0}/>
        if not @is_blank { <ScaleBar frame={@frame}/> }
      </svg>
    </Zoomable>
    if @is_blank {
      <p class="waiting muted">"Each call is drawn here as it's entered."</p>
    }
    <div class="foot">
      <Legend/>
      if (desk.overlay?.turn else 0) != 0 { <NorthSwitch/> }
    </div>
  </figure>
}

view Drawn(source: Source, outline: Outline, other: Outline) {
  if outline.courses.is_empty() { return }

  <OutlineAndCorners frame={@frame} source={source} outline={outline} other={other}/>
  if source == :survey or other.courses.is_empty() {
    <LineLabels frame={@frame} source={source} outline={outline} other={other}/>
  }
}

view Gap(source: Source, outline: Outline) {
  if outline.courses.is_empty() { return }

  is_failing = desk.description(source).condition != :closed

  // It's measured before the turn, which could round it the other way from the figure that's
  // judged.
  hundredths = desk.description(source).outline.gap_hundredths()

  <GapLine
    frame={@frame}
    source={source}
    outline={outline}
    hundredths={hundredths}
    is_failing={is_failing}
  />
}

view NorthSwitch() {
  <div class="segmented screen-only" role="group" aria-label="The deed's north">
    <button aria-pressed={not @shows_own_north} on.click={show_own_north(false)}>"Aligned"</button>
    <button aria-pressed={@shows_own_north} on.click={show_own_north(true)}>
      "Before turning"
    </button>
  </div>
}
