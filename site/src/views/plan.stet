// The drawing of both descriptions.
import extra/zoomable { Zoom, Zoomable }
import ../desk
import ../rules/lot { Source }
import ./frame { Frame }
import ./marks { GapMarks, LineLabels, NorthArrow, OutlineMarks, ScaleBar }

pub view Plan() {
  var zoom = Zoom.new()
  live frame = Frame.around(desk.deed.outline.points + desk.survey.outline.points)

  <figure class="plan">
    <Zoomable label="Plan of the lot" zoom={edit @zoom} most={16.0} fills={true}>
      <svg
        viewBox="0 0 {frame.width} {frame.height}"
        role="group"
        aria-label="Both outlines"
        style.--zoom={@zoom.scale}
      >
        for source in [Source.survey, :deed] {
          description = desk.description(source)
          if description.condition == :empty { continue }
          <OutlineMarks frame={@frame} source={source} outline={description.outline}/>
          <GapMarks
            frame={@frame}
            source={source}
            outline={description.outline}
            is_failing={description.condition != :closed}
          />
        }
        <LineLabels frame={@frame} source={:survey} outline={desk.survey.outline}/>
        <NorthArrow source={:survey} degrees={0.0}/>
        <ScaleBar frame={@frame}/>
      </svg>
    </Zoomable>
  </figure>
}
