# Mistakes for plant_mistakes.py. Each has a file in site/src and the tests that have to catch it,
# then a piece of that file, and then what to put in its place.

# An outline that fails to close shows its gap.

views/plan_parts: plan
- <polyline points={frame.points(outline.points)}/>
+ <polygon points={frame.points(outline.points)}/>

views/plan_parts: plan
- <polyline points={frame.points([gap.from, gap.to])}/>
+ <polyline points={frame.points([gap.from, gap.from])}/>

views/plan_parts: plan
- <Anchor frame={frame} at={gap.from}>
+ <Anchor frame={frame} at={gap.to}>

views/plan_parts: plan
- "{source.title} gap
+ "{Source.deed.title} gap

views/plan: plan
- <Gap source={:survey} outline={desk.survey.outline}/>
+ if @is_blank { <Gap source={:survey} outline={desk.survey.outline}/> }

views/plan: plan alignment
- <Gap source={:deed} outline={@drawn_deed}/>
+ <Gap source={:deed} outline={desk.deed.outline}/>

views/plan: plan
- desk.description(source).condition != :closed
+ desk.description(source).condition == :open

views/plan: plan
- Frame.around(@drawn_deed.points + desk.survey.outline.points
+ Frame.around(@drawn_deed.points[..1] + desk.survey.outline.points

views/description_card: app
- so it encloses no lot. The gap is {gap}."
+ so it encloses no lot."

views/description_card: app
- desk.set_standard(source, value)
+ desk.set_standard(:deed, value)

rules/lot: app examples
- Entry { standard: 10_000 }
+ Entry { standard: 1000 }

rules/lot: app examples
- Entry { standard: 1000 }
+ Entry { standard: 100 }

rules/closure: rules/closure
- for j in i + 2..end {
+ for j in i + 3..end {

rules/closure: rules/closure
- if line.bridge_to(lines[j]).length() < touching
+ if line.crossing(lines[j]) is some(point) and point.x < touching

rules/outline: rules/outline
- @courses.sum(course => course.feet())
+ @courses.sum(course => course.feet().round())

rules/course: rules/outline
- (F64(@azimuth) / F64(degree)).to_radians()
+ (F64(@azimuth / 60) / 60.0).to_radians()

# Only an explanation that the clerk accepted is applied.

views/explanations: explanations
- desk.accept(source, explanation.corrections)
+ desk.accept(:deed, explanation.corrections)

views/explanations: explanations
- desk.withdraw(source)
+ desk.withdraw(:deed)

views/explanations: explanations
- wording.gap(description.written_outline())
+ wording.gap(description.outline)

rules/slip: rules/slip explanations
- "North and south mixed up"
+ "East and west mixed up"

rules/explanation: rules/explanation
- found.sort_by(it => it.support?.misfit else 0.0)
+ found.sort_by(it => -(it.support?.misfit else 0.0))

rules/explanation: rules/explanation
- candidates.sorted_by(it => it.gap)
+ candidates.sorted_by(it => -it.gap)

rules/explanation: explanations
- if narrows_gap(outline, subject) and closure_of
+ if (narrows_gap(outline, subject) or outline.perimeter() > 0.0) and closure_of

desk: explanations
- explanations_for(@survey, @deed)
+ explanations_for(@survey, @survey)

views/sign_off: printing
- desk.description(source).corrections.is_empty()
+ desk.deed.corrections.is_empty()

# Aligning changes no length or angle, and the strips are what's left.

views/frame: plan
- height / 2.0 - offset.y }
+ height / 2.0 - offset.y * 0.98 }

views/plan_parts: plan
- length = F64(frame.bar_feet()) * frame.scale
+ length = F64(frame.bar_feet()) * frame.scale * 2.0

views/plan: alignment
- degrees={F64(@drawn_turn) / F64(degree)}
+ degrees={F64(-@drawn_turn) / F64(degree)}

views/line_table: alignment
- survey.feet() - deed.feet()
+ deed.feet() - survey.feet()

views/alignment: holding
- aria-pressed={is_held}
+ aria-pressed={not is_held}

views/alignment: alignment
- names.push(wording.corner(:deed, i))
+ names.push(wording.corner(:survey, i))

desk: holding
- it.lot.held = nothing_held
+ if source == :deed { it.lot.held = nothing_held }

rules/positions: rules/overlay
- holding(fit, held).apply(deed, survey)
+ fit.apply(deed, survey)

rules/positions: rules/overlay
- survey).has(pair)
+ survey).has(CornerPair { ..pair, deed: -1 })

rules/fit: rules/fitting rules/review
- @misfit <= handicap * other.misfit + close_call
+ @misfit <= handicap * other.misfit + close_call / 100.0

rules/fitting: rules/review
- rivals: (close + lost_by_inches)
+ rivals: (close + lost_by_inches[..0])

rules/fit: rules/fitting
- sorted_by(run => -run.length)
+ sorted_by(run => run.length)

rules/fit: rules/fitting
- (along, run.end, target.end),
+ (along, run.start, target.start),

rules/pairing: rules/overlay
- and nearest(deed.corners(), survey.points[j]) == i
+ and nearest(deed.corners(), survey.points[j]) is not none

rules/pairing: rules/overlay
- <= reach * survey.perimeter()
+ <= survey.perimeter()

rules/comparison: rules/comparison
- { differences(overlay.drawn(), overlay.survey) }
+ { differences(deed.outline, overlay.survey) }

rules/strips: rules/strips
- strips: strips.filter(strip => strip.width >= hairline)
+ strips: strips.filter(strip => strip.width >= 5.0 * hairline)

rules/strips: rules/strips
- >= 0.75 * width * length
+ >= 1.75 * width * length

views/plan_strips: strip_list
- <Anchor frame={frame} at={strip.heart}>
+ <Anchor frame={frame} at={frame.center}>

views/strip_list: strip_list examples
- + desk.survey.outline.gap().length()
+ + 0.0

# A building that meets the distance under only one description is flagged.

rules/setback: rules/setback
- footprint.all(corner => land.contains(corner))
+ footprint.any(corner => land.contains(corner))

rules/setback: rules/setback
- (feet * 100.0 + 1e-4).floor()
+ (feet * 100.0 + 1e-4).round()

rules/setback: rules/setback
- (feet * 100.0 + 1e-4).floor()
+ (feet * 100.0).floor()

rules/setback: rules/setback
- and not @gap.is_short()
+ and @gap.hundredths >= 0

rules/point: rules/setback
- if 0.0 <= share <= 1.0 and 0.0 <= other_share <= 1.0
+ if 0.0 <= share <= 1.0 and 0.0 <= other_share

rules/point: rules/ring
- (@from.x <= x) != (@to.x <= x)
+ min(@from.x, @to.x) <= x <= max(@from.x, @to.x)

rules/building: rules/building
- turned(axes.inward, @skew) * @depth
+ axes.inward * @depth

desk: building
- Zoning.of(@comparison, @required, @marks)
+ Zoning.of(@comparison, Lot {}.required, @marks)

desk: building
- @building?.footprint(@survey.outline)
+ @building?.footprint(@deed.outline)

views/reason: building
- siting.clearances.all(it => it.hundredths > 0)
+ siting.clearances.any(it => it.hundredths > 0)

views/reason: building
- "The {source.name} {fault},
+ "The {if is_tangled { "deed" } else { source.name }} {fault},

views/verdict: building
- :needs_surveyor => <Icon name={icons.flag}/>
+ :needs_surveyor => <Icon name={icons.circle_check}/>

views/clearance_table: building
- some(it) if it.is_short()
+ some(it) if it.spare() <= 0

views/clearance_table: building
- Row { deed_line, deed: pair.deed,
+ Row { deed_line, deed: pair.survey,

views/building_form: building
- "The {source.name} encloses no lot
+ "The deed encloses no lot

views/plan_building: building
- review?.verdict.name else "waiting"
+ review?.deed_standing.name else "waiting"

views/plan_building: plan
- at={corners[0]}
+ at={corners[1]}

views/plan_building: plan
- class.short={clearance.is_short()}
+ class.short={clearance.spare() <= 0}

views/plan: plan
- if @is_aligned and desk.review
+ if desk.review

# No building is cleared that's nearer to a line than that line requires.

rules/boundary: rules/zoning
- partners.min_by(j => -survey[j].hundredths)
+ partners.min_by(j => survey[j].hundredths)

rules/boundary: rules/zoning
- partners.size > 1
+ partners.size > 2

rules/zoning: rules/zoning
- paired_boundary(it.outline, survey, required)
+ marked_boundary(it.outline, paired_boundary(overlay.drawn(), survey, required).needs.map(need => need.kind), required)

rules/review: three_distances
- by_deed.min_by
+ by_deed[..1].min_by

views/reason: three_distances
- measured(clearance, "the {source.name}'s {line_text(source, line,
+ measured(clearance, "the {source.name}'s {line_text(:survey, line,

views/reason: three_distances
- wording.hundredths(need.hundredths + allowance)
+ wording.hundredths(need.hundredths)

views/clearance_table: three_distances
- if gaps != no_gaps
+ if desk.wide_gaps.at_lines_of(source.other()) != no_gaps

views/plan_building: three_distances
- i == nearest or i == tightest
+ i == nearest or i == tightest + 9

# No decision rests on a missing mark, or on one made for other calls.

rules/marks: marking
- if @made_on == survey.courses { @kinds }
+ if @made_on.size == survey.courses.size { @kinds }

rules/zoning: marking
- unmarked_lines(kinds).is_empty() and has_front(kinds)
+ unmarked_lines(kinds).is_empty() or has_front(kinds)

desk: marking
- @marks.on(@survey.outline)
+ @marks.on(@survey.written_outline())

views/required_form: marking
- desk.kinds[i] == kind
+ desk.kinds[i] is not none

views/plan_parts: marking
- label_place(frame, survey, i, deed)
+ label_place(frame, survey, 0, deed)

# A building is cleared exactly when it stands on the shaded ground.

rules/ground: rules/ground
- deed: zoning.positions.map(
+ deed: zoning.positions[..1].map(

rules/ground: shading
- enclosure_of(zoning.survey, comparison.allowance(:survey))
+ enclosure_of(zoning.survey, comparison.allowance(:deed))

views/plan_ground: shading
- 2.0 * F64(hundredths)
+ 1.99 * F64(hundredths)

views/plan_ground: shading
- for land in @lands {
+ for land in @lands[..1] {

views/plan: shading
- if @is_aligned and desk.ground
+ if desk.ground

desk: shading
- some(zoned) if @has_decision
+ some(zoned) if @has_decision or @building is none

# No building is cleared that a wide gap could put too close.

rules/wide_gaps: wide_gap
- it > 100
+ it >= 100

rules/outline: wide_gap
- (@gap().length() * 100.0).round()
+ (@gap().length() * 100.0).floor()

rules/review: wide_gap
- sitings.all(it => it.has_room_for(allowance))
+ sitings[..1].all(it => it.has_room_for(allowance))

views/plan: wide_gap
- desk.description(source).outline.gap_hundredths()
+ outline.gap_hundredths()

views/reason: wide_gap
- review.deed.meets() != review.survey.meets()
+ review.deed_standing == :falls_short

# No decision is given until the building's place is confirmed.

rules/building: confirming
- @placed_on == survey.courses
+ @placed_on.size == survey.courses.size

desk: confirming
- set_building(@lot.building?.moved(by, @survey.outline))
+ set_building(@lot.building?.moved(by, @survey.outline).confirmed_on(@survey.outline))

rules/lot: confirming
- confirmed_on(Description(@survey).outline)
+ confirmed_on(Description(@survey).written_outline())

rules/counter: confirming
- { return counter }
+ { return Counter { ..counter, lot: counter.lot.confirmed() } }

# A new lot starts with the distances that were last typed.

desk: required_distance
- it.open(next)
+ it = Counter(next)

desk: required_distance
- it.type_required(kind, feet)
+ it.lot.required.from(kind) = feet

rules/counter: required_distance
- typed_for_all(lot.confirmed(), lot.required.side)
+ Counter(lot.confirmed())

rules/counter: required_distance
- typed_for_all(old.lot, old.last_typed)
+ typed_for_all(old.lot, old.lot.required.side)

views/required_form: required_distance
- if @is_typed and figure
+ if figure

# A call is read as it was written, or refused.

rules/call: rules/reading
- amount.unit != :degrees and
+ amount.unit == :minutes and

rules/call: rules/reading
- ("¾", 0.75)
+ ("¾", 0.25)

rules/reading: rules/phrasing
- "by deg degree degrees"
+ "deg degree degrees"

rules/lengths: rules/phrasing
- and not is_one_of(tokens, at + 2, linking_words)
+ and is_one_of(tokens, at + 2, linking_words)

rules/tokens: rules/phrasing
- '⅐'..='⅞'
+ '⅐'..='⅒'

rules/reading: rules/phrasing
- goes_on_in_words(tokens, start, after) or
+ goes_on_in_words(tokens, start, after + 1) or

rules/lengths: rules/phrasing
- is_width or (start > 0 and is_offset)
+ is_width or (start == 0 and is_offset)

rules/reading: rules/phrasing
- is_one_of(lead, link, "of from off")
+ is_one_of(lead, link, "from off")

rules/tokens: rules/phrasing
- "r rad ch chd cb"
+ "rad ch chd cb"

# A lot that's put away can be had back.

views/masthead: examples
- next = before
+ desk.replace(before); next = before

# The findings are printed.

views/masthead: printing
- Window.print()
+ Window.focus("lot-name")

views/sign_off: printing
- @printed_at = Clock.now()
+ _ = Clock.now()

views/plan: printing
- @zoom = Zoom.new()
+ _ = Zoom.new()

views/alignment: printing
- <section class="alignment"
+ <section class="alignment screen-only"

views/description_card: printing
- <p class="closure is-
+ <p class="screen-only closure is-

# Two held corners settle the turn.

rules/course: rules/baseline
- wanted.cross(along)
+ along.cross(wanted)

rules/course: rules/baseline
- F64(degree)).round()
+ F64(degree)).floor()

rules/baseline: holding
- @in_survey(survey).middle() - @in_deed(turned).middle()
+ @in_survey(survey).from - @in_deed(turned).from

rules/baseline: rules/baseline
- to: survey.points[@second.survey]
+ to: survey.points[@second.deed]

rules/overlay: holding
- Overlay { positions, guide,
+ Overlay { positions: positions + lay_by_fit(fitting, none, deed, survey).positions[1..], guide,

rules/overlay: holding
- turn, is_in_doubt, survey,
+ turn, is_in_doubt: is_in_doubt or (known.pairs.size == 2 and fitting.is_in_doubt), survey,

rules/positions: holding
- :baseline(baseline) => baseline.lay(deed, survey, turn)
+ :baseline(baseline) => baseline.lay(deed, survey, baseline.turn(deed, survey))

rules/lot: holding
- held: Holds.of(old.held),
+ held: Holds.of(old.held).among([]),

desk: holding
- .among(paired).holding(pair)
+ .holding(pair).among(paired)

desk: holding
- .among(paired).without(pair)
+ .among(paired[..0]).without(pair)

views/alignment: holding
- disabled={not is_held and not overlay.held.can_hold(pair)}
+ disabled={false}

views/plan_parts: holding
- survey.points[pair.survey]
+ survey.points[pair.deed]

wording: holding
- corner(:survey, pair.survey)
+ corner(:survey, pair.deed)

# Two held corners clear no building that's too close on either one, at any turn that they could give.

rules/positions: rules/held_corners
- laid_on(baseline.second, deed, survey, turn)
+ laid_on(baseline.first, deed, survey, turn)

rules/baseline: rules/held_corners
- if from < to { step + gap } else { step - gap }
+ if from < to { step - gap } else { step + gap }

rules/comparison: rules/held_corners
- held: held, wide: wide)
+ held: held, wide: WideGaps { deed: wide.deed })

rules/wide_gaps: rules/held_corners
- (@deed else 0) + (@survey else 0)
+ max(@deed else 0, @survey else 0)

rules/positions: holding
- if turn == drawn_turn
+ if turn != drawn_turn

rules/review: holding
- and not other.has_room_for(allowance)
+ and not other.has_room_for(0)

# A deed line needs the greatest distance of the lines that it runs along.

rules/pairing: rules/boundary
- least_stretch = 1.0005
+ least_stretch = 0.9995

rules/pairing: rules/boundary
- if is_backward { deed.courses[i].reversed() }
+ if is_backward { deed.courses[i] }

rules/pairing: rules/zoning
- other.part.distance_to(middle) < 1e-6
+ other.part.distance_to(middle) < -1.0

# The deed isn't laid upside down or sideways.

rules/fitting: rules/way_round
- deed_runs: without_stakes(deed)
+ deed_runs: each_line(deed) + without_stakes(deed)[..0]

rules/runs: rules/way_round
- widest_stake_bend = 2 * degree
+ widest_stake_bend = 0 * degree

rules/way_round: rules/way_round
- several_times = 3.0
+ several_times = 5.0

rules/way_round: rules/way_round
- loosest_standard = 200
+ loosest_standard = 2

rules/way_round: rules/fitting
- rounding_feet = 0.5
+ rounding_feet = 0.01

rules/way_round: rules/way_round
- (it.turn.abs(), it.deed_corner)
+ (it.deed_corner, it.turn.abs())

# A description that excepts any land never gives a decision.

rules/exception: rules/transcript
- words[at - 2..at + 1] == ["more", "or", "less"]
+ words[at - 1..at + 1] == ["or", "less"]

rules/transcript: rules/transcript
- if has_exception(words) { return false }
+ if has_exception(words) { return true }
